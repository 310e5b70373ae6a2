// The story's tests and the solo ones both hold each leg to the pool's word on its foot.
pub fn expect_sole_matches(leg: Limb, foot: Foot) {
  sole = pixel(leg.tip.y)
  match foot {
    :aloft(_) => expect sole < surface
    :firm(_) => expect sole == surface
    :sunk(_) => expect sole > surface
  }
}

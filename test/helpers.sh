# What the scripts in this folder share. Each runs the built program, $PROGRAM, in an empty folder.
set -e

# Prints the lines that every run with this seed begins with.
pair_lines() {
  case $1 in
    -7) echo 'Violet Admiral (carrot, 88 g) pounds along. Sow 22 mm deep.'
        echo 'Sugar Whippet (pea shoot, 11 g) patters along. Sow 13 mm deep.' ;;
    9)  echo 'Crimson Alderman (beet, 90 g) pounds along. Sow 19 mm deep.'
        echo 'Sugar Skitter (pea shoot, 11 g) patters along. Sow 12 mm deep.' ;;
    10) echo 'Autumn Tuba (carrot, 77 g) pounds along. Sow 21 mm deep.'
        echo 'Early Piccolo (pea shoot, 11 g) patters along. Sow 11 mm deep.' ;;
    22) echo 'Autumn Alderman (carrot, 77 g) trots along. Sow 18 mm deep.'
        echo 'Fiery Skitter (chilli, 17 g) scampers along. Sow 18 mm deep.' ;;
    2206)
        echo 'Pink Matron (potato, 92 g) pounds along. Sow 19 mm deep.'
        echo 'Lemon Flurry (chilli, 17 g) scampers along. Sow 18 mm deep.' ;;
  esac
}

# Prints the lines that --solo adds for this seed.
solo_lines() {
  case $1 in
    -7) echo 'Violet Admiral alone: 22 moves, 4 footfalls in a run loop.'
        echo 'Sugar Whippet alone: 22 moves, 12 footfalls in a run loop.' ;;
    9)  echo 'Crimson Alderman alone: 22 moves, 4 footfalls in a run loop.'
        echo 'Sugar Skitter alone: 22 moves, 12 footfalls in a run loop.' ;;
    22) echo 'Autumn Alderman alone: 22 moves, 6 footfalls in a run loop.'
        echo 'Fiery Skitter alone: 22 moves, 8 footfalls in a run loop.' ;;
    2206)
        echo 'Pink Matron alone: 22 moves, 4 footfalls in a run loop.'
        echo 'Lemon Flurry alone: 22 moves, 8 footfalls in a run loop.' ;;
  esac
}

# Checks that a run with these arguments succeeds, and prints what's on standard input.
expect_output() {
  "$PROGRAM" "$@" > said < /dev/null
  diff - said
}

# Checks that a run exits with this code, prints nothing, and has this word in its complaint. The
# other arguments are the run's.
expect_failure() {
  expected=$1 word=$2 code=0
  shift 2
  "$PROGRAM" "$@" > said 2> complaint || code=$?
  test "$code" -eq "$expected"
  test ! -s said
  grep -qF -e "$word" complaint
}

# Checks that a file is a PPM picture of this width and height, with every pixel there.
expect_picture() {
  test "$(head -n 3 "$1" | tr '\n' ' ')" = "P6 $2 $3 255 "
  test "$(wc -c < "$1")" -eq $(($(head -n 3 "$1" | wc -c) + $2 * $3 * 3))
}

# Checks that two folders have the same bytes in each of the files that are named after them.
expect_same() {
  one=$1 other=$2
  shift 2
  for file in "$@"; do cmp "$one/$file" "$other/$file"; done
}

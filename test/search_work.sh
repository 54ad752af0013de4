#!/bin/sh
# Limits the work of the searches that could take minutes at full size. `stet eval --cost` counts it
# in units that don't depend on how fast or busy the machine is.
set -eu

# Takes a name, a limit in millions of units, and something that has to be true.
expect_within() {
  report=$(stet eval healing/search_loads.tests --cost "$3")
  work=$(echo "$report" | sed -n 's/.*[^0-9]\([0-9][0-9]*\) units of work.*/\1/p')
  if ! echo "$report" | grep -q '=> true' || [ -z "$work" ] || [ "$work" -gt "$2"000000 ]; then
    echo "FAILED: $1 should take at most $2 million units of work."
    echo "$report"
    exit 1
  fi

  echo "$1 took $((work / 1000000)) million units of work."
}

# Each limit is about twice what it takes.
expect_within "A thin loop" 3000 'search_for_ring(800, 800, 3400) is not none'
expect_within "A thin loop with no source" 1200 'search_for_ring(800, 800, 2600) is none'
expect_within "A broad stain" 3000 'search_for_ring(800, 0, 3400) is not none'

# Whatever its pieces are like, a mask may take 600 units for each of the picture's 20 million
# pixels. These have just enough pieces to leave few sources or none, which is the most work.
for scatter in '4500, 1, false' '2500, 4, false' '700, 16, false' '200, 64, false' \
  '700, 16, true' '200, 64, true'; do
  expect_within "A scatter of ($scatter)" 12000 "search_for_scatter($scatter) is none"
done
expect_within "A scatter with a source" 12000 'search_for_scatter(1500, 4, false) is not none'

# A small radius doesn't look for the default reach, which here takes over 1,000 million units.
expect_within "A scatter with a small radius" 400 'search_for_scatter(1500, 4, false, 100) is none'

# A wide radius may take as long as the broad stain's search above, and one more like it.
expect_within "A broad stain with a wide radius" 3800 'search_for_ring(800, 0, 3400, 9999) is not none'

# The same 600 units a pixel hold for a broad blot, whatever its edge is like, and however few sources
# the specks leave it. Most offsets that won't do are then ruled out by just a few pixels.
for blot in square disc speckled soft hatched halftone; do
  for specks in 0 15 100; do
    # Only a blot with wide gaps in it can keep clear of a hundred specks.
    case "$blot $specks" in
      'square 100' | 'disc 100' | 'speckled 100') answer='none' ;;
      *) answer='not none' ;;
    esac
    expect_within "A $blot blot among $specks specks" 12000 "search_for_blot(:$blot, $specks) is $answer"
  done
done

# Going along the lane 16 pixels at a time would take 17,000 million units.
expect_within "A long lane of sources" 3500 'search_along_lane() == Offset { dx: 0, dy: 524 }'

# A saddle-stitched booklet of 16 pages: a cover, with two sheets tucked into it.
# The cover has pages 1-2 and 15-16.
sheet 2 x 1
fold left under right
spine left

# This goes into the center of the cover. Its last fold is the spine, so it opens at its center too.
sheet 2 x 2 inside
fold top under bottom
fold left under right
spine left

# This goes into the center of that one, and the stitches show between its pages 8 and 9.
sheet 2 x 1 inside
fold left under right
spine left

# A book of 44 pages, from three kinds of sheet.
define quarto
  fold top under bottom
  fold left under right
end

define octavo
  fold left under right
  do quarto
end

sheet 4 x 2
do octavo
spine left

# A zigzag in three, and then in half.
sheet 2 x 3
fold top 1 under bottom
fold top over bottom
fold left under right
spine left

# The last fold runs across this sheet, so its pages print sideways.
sheet 2 x 4
fold top under bottom
fold right under left
fold top under bottom
spine top head right

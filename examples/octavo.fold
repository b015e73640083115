# Sixteen pages from one sheet.
define quarto
  fold top under bottom
  fold left under right
end

sheet 4 x 2
fold left under right
do quarto
spine left

# Both gates are folded in to the middle, so the trimmer would cut them free.
sheet 4 x 1
fold left 1 over right
fold right 1 over left
fold left over right
spine left

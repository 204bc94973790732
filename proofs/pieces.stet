part of pieces

# numbering
A Stet package that numbers all arrangements of a game's pieces without gaps, so that an endgame table can be a plain array with no stored keys.

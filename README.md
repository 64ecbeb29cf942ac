# Darkroom Members' Show

An HTTP service where members grade each other's unsigned prints in words, and the best by middle
grade are fitted onto the gallery's limited walls.


952760076 9176 22 2 4598

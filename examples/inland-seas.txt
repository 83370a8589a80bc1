################################################
################################################
###########.....##################...###########
########..........##############.......#########
#######.............############........########
########...####......#############.....#########
#########...###.....####################......##
###########.......##########....#######.........
.############...##########........######........
..#######################...........#######.....
.########################....##......#######....
####....##################...###.....###########
###.......#################.........############
###.........#################.....##############
#####.........#################..###############
#######.......#######...############.....#######
########....#######.......########.........#####
##################.........########.......######
###################......#######################
################################################
################################################
......########################################..
...........###########################..........
................................................

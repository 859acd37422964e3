.#.##.##..####.#.#.#.###..#####..########.....###..#.###.#..###.##..###.###.##..#.##.###.#####...#.#
.#.##.#.###...#.###.##.####.......#####.###.#.##...####.##.#..###...#..###.###.##.#......####...####
##..##...#..#..###.######.#.######.#..#.#####.####..###.#######.#.##..##..##.##########.##.#####.##.
########.#.####..######...##.....#####.#.#.#.#..#.####....######...####..##.#..#.#.#....#...##.#####
.#..####.##...#.#....#.#..##..#...#..##..#..####..####.##..#.###..#.######....#....#..#####..###.###
###..#...###.######...###.#..#...#.#.##..##.#.#.###.##.#.....###..#..#..#.####..#..######...####...#
#.####.##.#.#.#.#.##.....###.#..###.#...###..#..##.######..########.##..###....##.#.##.#####..##....
##..###.....###.######.##.#.##.#.##...#.###.##..#######.#..#####.######.#.##.#..###.#....##.....###.
######..#.##.#.####..###.#..#####..#.#.#.#####.##.###..#######..#.##.#.#.###..###..##...##.#.####..#
..###..#####.#.######.#..#...#.##.#..#..#######.#.#....#.##...#...#.######.###..#..###..#.##.##.###.
#..#..#..#..#.#..##..#..####...#....#..###...#.###.###.#######..####.##.#..###.##....##..###.#####.#
......##..#####..#...#.###.#.##.#......###...###.#....####.#.#######...#.#.#####.#.####...####.##..#
###..##.#.#.#.#..#..#.#.######.###....####..####.###.###############.#..###...#####.##.#..#.###.####
..##..##.#.##.###.#.#.#...#.##.####.##.....###.#...##..#...#.####.##.#####.#...#..######.##.##...##.
##...####...##...#########..##...##.#######.########.#..##.#.##.#...#.###..#..####..#.####.##.#.##.#
.....##..####....#.#....###.##.#.#....###.###..########..##..######..####.#.######....####...##.#...
.#######..#.#.####.######..#..########.#.##.#.#..##....####.#....#...###....#####.###.#.##..####....
##.########..#######.##########..##...##.##.###.#####.#######.###.#.##..#.##.####.####..#.#.##......
###.#.##.##...#####.###..###..#..#.#...######...#..#.##....#.###.#.#...#.##..####.######.###.##.....
.######.#.##.######..######..###.#######..###..##...#.#.#####...#####....###.#.#.##.#####.##...#...#
#..####..##.####.#...##...##.....#####.##.#..###.#######..##.##..#..#..#..##...##.##..##..#.##...#.#
#..###.....###.####..##.#.##.###.#.##.###.###..#.#.#.###.##.####..###..####...#..#.###......##.#...#
#..####..###..#########..##..####.#########.######.#....##...####..###.#.###.##.#.###.#.....#.#.###.
...##.#..##.##..###########..##.#.##...#..##...#..##.#######.#..#...####..#.#..#.##....#########..##
#...#.#.#.#..##.##.###.##.#.#.##..###.#.....#.##..#...##.#.####.##.#...#.###.#.##.#.####.###.#######
.#...#...###..#..##.#.#..#.#.###.##..#.##.######.#.######...######.##....#####.##.###.#...####.#..#.
##....#.###.#...#######.###...#..###.##########..##.#.#.####..######.#####.#.######..##.############
.#..####.######.####.###.#.#####..#.##.#..#.#..##.###..#..##...#...##..#....#.#..##.##.#.#.####..##.
.#.#.########.#.###.###..#..#########.###.....##.#...#..#.#..###..####....#..#.#.#.####....###.#..##
..####.#..#..#####.########....#.###.#####.#####.##.#..#.#..#..#..#..##..##..##....##.####.#..##.#.#
####.##..#####..#.####...###.###.#####.#.#.##.##...#######.#.##...#..##########.....######..#.....#.
##..###..####.#.#.#.##..##.####.###...#..#.######.#....##...#.##.######.##.#.####..#..#.#.########.#
###..###.#####.#..####.#.#.#.###.###..##.###..###.#.###..###.#..#.#..##.####.#.###.#.######....#.#..
.#.#.##..###.#######...##.######...#..#######.##..#....##.####.#.##.#..#####..#.##....#.#....#......
#....####.#.##.#.#####..####..#.###.#.##.##..#.##.#.######.###.####.#..#.#.###.######.#.###.#..#####
#.###...##.......####..###.#####.##.##.#.#.#.#..#######.##.#.#.#..##.###.#####.##.###....#.##.#.##..
#.#.##.###..####.#.#.#####...##.#...#######...#.#####.###.#####.#.#.#..##..#.#.#.##...##.#####..###.
###.##.###..##.#.#..###..###..#....####..#.#########....##....#.###..###.##.#.##..###..#..##...#.##.
#.###.####..###..###...####.#####..#..#..####....##.#####.##...#.....#..#######....####.#.#.#.##.###
##.####..##.#.#####.####......#..#.#.#..##.###.#.#.###.#.#.#######..#.#.###..#..###..#...#.#.##.##.#
#..###.#.#.#####.#..#.##########.##.###.##.....####.#.#.#..#...#.#.#..######.#.###.##.####.###.#..##
#.#.#....###.#####..#.##.####.########.#..####.....###...##.....##.###.###.#######..####..#...####..
....##.#.####.###..#.###..##############..#####.##.#...#.#.#...#..##..##.#.#######.####..###..#.###.
####..#.#.#####.##..######...######..##.###.#.#.#.....#.##.#..#..#.##.####.##.##...#.#..######...#.#
..####.##.#.####.#.#...#######..###.##.#.#..##...##.###..#...#.##.##.##.##.###.####..###.#.#####....
#.#####.#.######...#..##.###.###...######.######.....##.####....###..#####...#....#.#...##.###.#..##
.#...#.#..#####.#.##.####.#.#.#.###.#.##.####.#..##.####.#######.#.######.###.##########.#########..
..#######.##....##.##..####.###.#.##...##..##.########..##.#..#.###.####.#.###..#.#.#########....###
#.#..#.#...#..##.#..#.########.##..#.####.##...###.#...##..##..####.#.##.##.###.#.#..########..#.#.#
#...###......########.#..####..#...###..#..#..###.#.####.#.###.##..#..##.##..##.########.#.###...##.
#.##.#################.#.###..##..##.#.#..#..####.###.####...##.#.#.....###.###..#.....#..##.##.###.
#..#.#.###..#.#.#.#.#..#.##..##.##.#.##...##..##.###.#.#.####..#..##..##############.####..#...#...#
#.#.#.#.##.#.####.#..#.###.###.##..##.##.#.....##.#...####..#####.##..#..##...#...#.#.####...#..####
####.....#.##.#.##..#####.#.##.....##..#.#...########..#.###..#####..#.#..#.##..#.########..#..#.#..
#.##.#...#..###.#....###.#.###.##.#.#.#####...#.#...##...#..#.#.#######.#.#.#..####...#...##.######.
###.##.#..#####...#####.#.#..###.#.####.#.####.#.###.#.#####.#.######.#####.#.###...#.####.##..#####
.#..####.##.###.##.#######.#.#...###...####.####.#.#..####...###...###.##...####...###....###...###.
.#.#.######.....#.#####..#..##.##..#####.###.##..#.#...##....#####.##..####....#.#...#####.##.###.#.
.#.#.###.###.##....#.#..#.#######.###.##..######..####.##.#.###...#.####.###..#.###.#..#.#.##..###.#
####.....####.###.##.###.#######.#.######..#.#.##.##..#..#.#.#.#.#.#.####.#######..###.##....#.###..
###...####.###.######..#.##..###.##...##.##.#####...#..#####.######.###.##..#.###.##.######...#.#..#
#.###.###.#..#.##.##...#.##..#.#.####.#.###..#.####..#.#####...########.#..#...###.#.####.#######.##
.#####..##.#.##...#.#..#...###.##.#.##..##..#..#.###...#.##.###..#..####.#..####.#####..###..#..#..#
#####.###..#..#.####.###..#.#...##.#...#..#.#.##.###.########.#.#..##.#######..##.#.....##.#..#..###
######..##......##.##.###...##.#.#.#######.##..###.####.##..#..##..#.#.#.#.##..###.#.#.###..####..##
###.###.....#.##.#..##...##..#####.#..##..###....##.#....##.#..###.#.##.#..#.#.##..####...#.###.####
##...##..#.....#.#.###.#.###.###.#.###..###...#..##.#.#..###..##..##.####.#.########..##....#.#..###
##.#.##.#.#.##....##.##.#####..#.#.###...##.##.#####...##.####..###.###.##.######..#####.#..######.#
###.#.##.##.##.###.#########.#..##.#.#.#.###.####.######..###.##.###.#.#...###..###.#.##########....
##.#####.###..#####.#.######.##.#######..##...#######..###.#####.##..#...##..####.#.##...#########.#
######..##...###..#.##.#.#.#####.####.#....###.###..##..###.#....#########.#.......########.##......
####.#..######.#..#..##.#.#####.##...###..##.....#####.##...##.#####.##.########.##..###.#.##.#..##.
#....##.#.##########.###.############..##.##..#####.#.######.#..###.####.##.###....##.##...##.#..#.#
##.##.##..####.#.######.##.###.....########.####...###..#.#.##.####...#.#.###.#.#...#...#.##.#.###..
###...##..##.##.##.##.#.#.#...#####.#..#.##.#..#.#####.##.##..#......##.#..#.#...#.#.###.###.#####..
#.####.....####...#.###.###.#..#.##...###.#...#####..#.#####.#.######.#.#.#.#.#########...###.###..#
####.#.##.#####..#..##.####..########..##.#..##.#.#..#.#.#.####..#.#..#...#.#...#.##....###..#..#.##
#.#.#.#.###.##.###....##.#####.#..####..#..#..###..##.#######.###.##.##..#..#.######.#..###...##.#.#
#####.###.######.#.###....####.####.###..#########....###.#.#....##.#..###.##..##...##.####.######..
.#.#.###..##..#.##.####.#.###...##.#..#######.####..##.#####..####.#.#..##.#...#.#.#..####..##.#..##
##..#.##.#########..#.####..#...#.#######.....#####.#....#.#.###.##.#.###...#.###..#.###..#.###.#.#.
....###.######..#....#.#..#.###.####....####.###...#..###..#.#####.###.###.####..#.#######.##.#.#...
.#..##.##.##..#.###.#####.#..###.####.#....##..##.########.#.#.##.#.#.#.##.##.####.####.###.#.#.####
.##.##..#..###.#######.##.##.##.##..##..#.##.###.#.##.#.#.#..####....#...##....##.#..#.#..####.#....
##.#.####...###.....#.##.#.#....###.###......##.#..#.#.####.##.#.#####.#..#..#.#####.##.######.##..#
........###....#...###....#.######.##...##########..###..#.###.#####.####..#.##.##.#.####.####.#.##.
.#######..######..####..##.###...#####.#..###......#.##.##.#.##.#..##.#.#.####..#..##....#..#####...
..#....###.#.#.#..#.####..#..#######...##.....###.##.##.#.#####.######..##....#####.#.##.#.#..####.#
..##.##..##.#.#..#.#####.#..#....##.##.##.####..#.#..#.#...#######..######..##########.#.#.#.##.##.#
#.#.#.###.##.####...#..#...######.####....##.##.#.#.##.#.#...#.###.#.#.##.#######..###..##.###..####
#.###.##.#####.#...####....#.#.#...##.##.##.###.####..######.#..#.#.#....####.###.####.#.#..###..##.
.######.#..####.####.#.#....#......####.#..###.##.##...#####..####..#######..#..####.#.##.####..##.#
##..#.####.#.#.##..##.#.#.#####.##.##..##..#.#...###..#..##.##....###.##..#..#####.#..######...#####
.##...##.##.##.#.#.#.#..#####..###...#.#..#.#...#.#.#.######.##..##.#.##.##.##..########.#...#...#..
.#####.#.#..#####..#....###.#.##..######.##.##.#..##...#.#..#.##...#.#.#..##.##.###..###.#..######.#
####.###.#.##.#...###.#...#..#.###.#.###.#.##..#.#..##..####..####....##..##..######....##..###.#.#.
##.##########.##..#.#.##.####.#.#.####.##..###...#####.#.###..###..######...#..#....##.#####.......#
########.#..##..###...#...##.#######.###..#.#...####.###.#.#..#.###.##.#.#.#.#..####.#.#.##.###.##.#
#...#####.#.###.##..#####.###.###.####.#.#.#..##.###..#..##...#.#.##.#..#####.#..#.#########.#####..
.#..#.####.######.#.###.##....####.#.###.####..#....#..########..###.####.##.#.######.#...#.#..###.#

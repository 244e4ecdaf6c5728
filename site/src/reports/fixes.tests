import ../catalog/boards { Board }
import ../rules/helpers { memory_layouts }

test "any two sticks on one channel are each offered a move that mends both" {
  board = each(Board.harbor, Board.mainland, Board.continent)
  for machine in memory_layouts(board).filter(it => it.seated.size == 2) {
    bare = Build { machine }

    // This cooler covers Memory A1.
    for build in [bare, bare.after(:add(:cooler(:gale)))] {
      for flag in build.machine.seated.flat_map(one => flags_on(build.machine, one)) {
        expect fix_flag(build, flag)?.after.trouble() == (0, 0, 0)
      }
    }
  }
}

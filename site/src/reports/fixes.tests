import ../catalog/boards { Board }
import ../rules/helpers { memory_layouts }

test "any two sticks on one channel are each offered a free slot that mends both" {
  board = each(Board.harbor, Board.mainland, Board.continent)
  for machine in memory_layouts(board).filter(it => it.seated.size == 2) {
    bare = Build { machine }

    // This cooler covers Memory A1.
    for build in [bare, bare.after(:add(:cooler(:gale)))] {
      for flag in build.machine.seated.flat_map(one => flags_on(build.machine, one)) {
        fix = fix_flag(build, flag) else panic("no move was offered")
        expect fix.after.trouble() == (0, 0, 0)
        expect build.machine.holder_of(fix.to) is none
      }
    }
  }
}

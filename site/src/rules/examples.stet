// Builds to start from. Most have a mistake in them to learn from.
import ./build { Build }
import ./build_code

pub table Example | title: Str {
  vanishing_drive | "The vanishing hard drive"
  halved_card     | "The halved graphics card"
  giant_card      | "The card that ate the board"
  out_of_plugs    | "One plug short"
  small_and_hot   | "Small, hot and hungry"
  sensible        | "A sensible first build"
}

table code(example: Example) -> Text {
  :vanishing_drive => "townhouse.mainland.turbine_blaze.1.cpu_brook.1.roof.mount.fan1.fan2"
    + "_ledger.1.a2_ledger.2.b2_orca.1.slot1.eight1.eight2.eight3_pigeon.1.slot4"
    + "_cheetah.1.m2a_gazelle.1.m2b_granary.1.bay3.sata1.power1"
  :halved_card     => "lighthouse.continent.thunder_furnace.1.cpu_torrent.1.front.mount.fan1.fan2"
    + "_almanac.1.a2_almanac.2.b2_orca.1.slot1.eight1.eight2.eight3_heron.1.slot3"
    + "_cheetah.1.m2a_granary.1.bay3.sata1.power1_granary.2.bay4.sata2.power2"
    + "_satchel.1.bay5.sata6.power3"
  :giant_card      => "townhouse.mainland.thunder_furnace.1.cpu_gale.1.mount.fan1"
    + "_almanac.1.a2_almanac.2.b2_leviathan.1.slot1.sixteen_lark.1.slot4_courier.1.slot5"
    + "_cheetah.1.m2a_satchel.1.bay2.sata1.power1"
  :out_of_plugs    => "cottage.harbor.spark_ember.1.cpu_puff.1.mount.fan1_jotter.1.a2_jotter.2.b2"
    + "_hare.1.m2a_octopus.1.slot4.power1_satchel.1.bay1.sata3.power2_granary.1"
  :small_and_hot   => "thimble.islet.spark_furnace.1.cpu_puff.1.mount.fan1_ledger.1.a1_ledger.2.b1"
    + "_marlin.1.slot1.eight1_gazelle.1.m2a_satchel.1.bay1.sata1.power1"
  :sensible        => "cottage.harbor.dynamo_blaze.1.cpu_breeze.1.mount.fan1_ledger.1.a2_ledger.2.b2"
    + "_marlin.1.slot1.eight1_gazelle.1.m2a_pigeon.1.slot4"
}

pub fn Example.build(self) -> Build {
  build_code.read(code(self)) else panic("an example breaks the rules")
}

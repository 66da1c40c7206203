// A made-up parcel for the first visit. It has one of each thing that the page can find: a heated
// geuda, two sapphires that can't be told apart, a spinel sawn in two, a low yield, a piece with no
// stone and a stone with no piece.
import ./measures { Length, Weight }
import ./parcel { Parcel }
import ./stone { Color, Dimensions, Kind, Stone }

fn stone(color: Color, kind: Kind, weight: Weight, a: Length, b: Length, c: Length) -> Stone {
  Stone { kind, color, weight, size: Dimensions(a, b, c) }
}

pub fn example_parcel() -> Parcel {
  var parcel = Parcel()
  parcel.add_rough(stone(:milky, :corundum, 1240, 1520, 1100, 840))
  parcel.add_rough(stone(:blue, :corundum, 510, 1080, 820, 630))
  parcel.add_rough(stone(:blue, :corundum, 485, 1020, 840, 610))
  parcel.add_rough(stone(:red, :spinel, 930, 1750, 860, 720))
  parcel.add_rough(stone(:yellow, :chrysoberyl, 675, 1160, 950, 700))
  pink = parcel.add_rough(Stone {
    ..stone(:pink, :corundum, 420, 1050, 760, 580),
    note: "Crack near one end",
  })

  parcel.add_rough(stone(:green, :tourmaline, 315, 1300, 580, 490))

  parcel.add_polished(stone(:red, :spinel, 185, 820, 640, 450), :oval)
  parcel.add_polished(stone(:blue, :corundum, 192, 810, 630, 440), :oval)
  parcel.add_polished(stone(:blue, :corundum, 462, 1010, 830, 590), :cushion)
  small = parcel.add_polished(stone(:pink, :corundum, 58, 490, 490, 310), :round)
  parcel.add_polished(stone(:blue, :corundum, 180, 760, 580, 410), :step)
  parcel.add_polished(stone(:yellow, :chrysoberyl, 340, 900, 750, 520), :cabochon)
  parcel.add_polished(stone(:red, :spinel, 160, 880, 610, 420), :pear)
  parcel.add_polished(stone(:brown, :zircon, 110, 580, 580, 360), :round)

  parcel.confirm(small, pink) catch _ { panic("the example's pair is impossible") }
  parcel
}

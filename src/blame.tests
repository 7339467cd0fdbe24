import ./bits_file
import ./legend { Declaration }

const grid = 0
const converter = 1
const brake = 2
const gearbox = 3
const ice = 4

fn sample() -> Legend {
  bits_file.parse("0 grid 5 converter\n1 converter 1 brake\n2 brake 0\n3 gearbox 3\n4 ice 3")
}

// The faults came on a second apart, in this order.
fn in_turn(faults: [Int], holder: Bit?) -> Bit {
  var word = u64(0), on_since: OnSince = [0; bit_count]
  for second, bit in faults {
    word |= words.only(bit)
    on_since[bit] = second
  }

  choose(sample(), word, on_since, holder)
}

fn together(word: u64) -> Bit { choose(sample(), word, [0; bit_count], none) }

test "a cause beats its consequences, however urgent they are" {
  expect together(0b00111) == grid
  expect together(0b00101) == grid  // The chain holds even though its middle is off.
}

test "unrelated faults that rise together go by priority, and then by bit" {
  expect together(0b01001) == gearbox
  expect together(0b11000) == gearbox
}

test "a more urgent fault doesn't take the blame from an unrelated one" {
  expect in_turn([grid, gearbox], grid) == grid
}

test "when the holder clears, the oldest root takes over" {
  expect in_turn([ice, brake, converter], grid) == ice
  expect in_turn([brake, ice, converter], grid) == ice
  expect in_turn([brake, ice], grid) == brake
}

test "a cause that's reported late takes over, ahead of an older unrelated fault" {
  expect in_turn([brake, gearbox, converter, grid], brake) == grid
}

// This tries all 4,096 ways for four faults to cause one another.
test "if the masks are accepted, some fault can always be blamed" {
  var accepted = 0
  for graph in 0..1 << 12 {
    declarations = List.filled_by(4, bit => {
      others = u64(graph >> (3 * bit)) & 0b111
      below = others & (words.only(bit) - 1)
      Declaration { bit, name: "", priority: 0, consequences: below | ((others ^ below) << 1) }
    })

    legend = Legend(declarations) catch _ { continue }
    accepted += 1
    for word in 1..16 {
      for holder in 0..5 {  // Bit 4 is never on, so it stands for a holder that has cleared.
        expect is_root(legend, u64(word), choose(legend, u64(word), [0; bit_count], holder))
      }
    }
  }

  expect accepted == 543  // That's the number of acyclic graphs on four labeled nodes.
}

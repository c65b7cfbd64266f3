// Plans a grocer's shelf, and draws it after each delivery.
import slots { Direction, Plan, Row }

const slot_columns = 4

data Delivery { name: Text, at: Int, width: Int = 1, prefer: Direction = :right }

fn draw(shelf: Row<Text>) {
  var ruler = "", picture = ""
  for slot in 0..shelf.size {
    ruler.add(" {slot}".pad_end(slot_columns))
    match shelf.slot(slot) else panic("the slot is on the shelf") {
      :vacant => picture.add(" .".pad_end(slot_columns))
      :wall(_) => picture.add("#".repeat(slot_columns))
      :item(span) => if slot == span.start {
        picture.add("[{name_at(shelf, slot).pad_end(span.width * slot_columns - 2)}]")
      }
    }
  }

  Console.print("{ruler.trim_end()}\n{picture.trim_end()}")
}

fn name_at(shelf: Row<Text>, slot: Int) -> Text {
  shelf.get(slot) else panic("slot {slot} has an item")
}

fn show_moves(shelf: Row<Text>, plan: Plan) {
  for move in plan.moves {
    Console.print("  {name_at(shelf, move.from)} moves from {move.from} to {move.to}")
  }
}

fn deliver(edit shelf: Row<Text>, delivery: Delivery) {
  Delivery { name, at, width, prefer } = delivery
  Console.print("\n{name}, {width} wide, at slot {at} (ties go {prefer}):")
  plan = shelf.preview(at, width, prefer) catch refusal {
    Console.print("  refused: {refusal}")
    return
  }

  // An app would wait here for the user to say yes.
  show_moves(shelf, plan)
  shelf.apply(plan, name)
  draw(shelf)
}

fn main() {
  var shelf = Row<Text>.new(20)
  shelf.add_wall(10)
  shelf.place("Tea", 1, 2)
  shelf.place("Coffee", 3, 3)
  shelf.place("Jam", 7, 2)
  shelf.place("Rice", 14, 2)
  draw(shelf)

  // Neither side has room for this alone, so the push goes both ways.
  deliver(edit shelf, Delivery { name: "Biscuits", at: 2, width: 3 })

  // The only vacancies are now beyond the wall.
  deliver(edit shelf, Delivery { name: "Honey", at: 8, width: 2 })

  // Rice could go either way.
  deliver(edit shelf, Delivery { name: "Honey", at: 14, width: 2, prefer: :left })

  // This would overhang the end of the shelf at slot 19, so it goes as near to that as it can.
  deliver(edit shelf, Delivery { name: "Spaghetti", at: shelf.nearest_fit(19, 5), width: 5 })
}

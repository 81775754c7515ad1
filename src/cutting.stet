// Lays out a set of pieces on the roll. The floor has been turned so that the pile runs down.
import ./job { Job }
import ./rect { Point }
import ./region { Region }
import ./roll { Roll }

pub data Placed { floor: Region, shift: Point }
pub data Layout { pieces: List<Placed>, length: Int }

// The order in which pieces are placed. None is always best, so each is tried.
type Order = widest_first | longest_first | largest_first

fn Order.key(self, piece: Region) -> (Int, Int) {
  bounds = piece.bounds()
  match self {
    :widest_first => (-bounds.width(), -bounds.height())
    :longest_first => (-bounds.height(), -bounds.width())
    :largest_first => (-bounds.area(), -bounds.width())
  }
}

pub fn best_layout(job: Job, pieces: [Region]) -> Layout {
  layouts = Order.all.map(order => lay_out(job, pieces.sorted_by(piece => order.key(piece))))
  layouts.min_by(layout => layout.length) else panic("there's a layout for each order")
}

fn lay_out(job: Job, pieces: [Region]) -> Layout {
  var roll = Roll(job.roll_width), placed = List<Placed>()
  for floor in pieces {
    placed.push(Placed { floor, shift: roll.cut_out(floor.grown(job.trim)) })
  }

  Layout { pieces: placed, length: roll.length }
}

import ./design { Design }
import ./helpers { across, down, pie_of }

expect Disturbance { dropped: 1 }.notice() == "1 flip was dropped. Undo brings it back."

expect Disturbance { turned_over: [4, 7] }.notice()
  == "2 flips were turned over. Undo brings them back."

expect Disturbance { dropped: 3, turned_over: [4] }.notice()
  == "3 flips were dropped, and 1 flip was turned over. Undo brings them back."

// One strip goes across and two go down, and both crossings are flipped.
fn on_the_ladder(change: Change) -> Disturbance {
  var pie = pie_of([across(0), down(-470), down(470)])
  for crossing in 0..2 { pie.flip(crossing) }
  Disturbance.of(pie, change, changes.pie_after(pie, change) else panic("no room"))
}

test on_the_ladder {
  :add(down(0))     => Disturbance { dropped: 0, turned_over: [2] }
  :add(down(-720))  => Disturbance { dropped: 0, turned_over: [] }
  :erase(down(470)) => Disturbance { dropped: 1, turned_over: [] }
  :erase(across(0)) => Disturbance { dropped: 2, turned_over: [] }
  :set_width(12)    => Disturbance { dropped: 0, turned_over: [] }
  :set_dish(30)     => Disturbance { dropped: 0, turned_over: [] }
  :start_from([])   => Disturbance { dropped: 0, turned_over: [] }
  :open(Design {})  => Disturbance { dropped: 0, turned_over: [] }
}

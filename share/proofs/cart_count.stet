part of cart_count

proof fn counts_the_loaded(runs: [Run], cart_height: Int) {
  require are_sound(runs)
  claim rooms_of(runs).count(room => room < cart_height)
    == runs.sum(run => if run.room < cart_height { run.carts } else { 0 })

  if runs.size > 0 { counts_the_loaded(runs[..runs.size - 1], cart_height) }
}

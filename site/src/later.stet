// For what the server will allow once some time has passed.

// Draws its children after `wait`, which is counted afresh whenever it changes.
pub view Later(wait: Duration, children: view()) {
  var is_due = false

  task count_down {
    restart on wait

    @is_due = false
    await sleep(wait)
    @is_due = true
  }

  if @is_due or wait == 0s { children() }
}

with main

test "it says so if there's no terminal" {
  Terminal.attached = false
  expect main() == 1 and Log.lines.any(line => line.contains("can't use the terminal"))
}

test "with no terminal, it still says that a damaged save was set aside" {
  run_as_written()
  Terminal.attached = false
  Fs.files["home/.local/state/canal/summer"] = copy "rubbish".bytes
  expect main() == 1 and Log.lines.has("canal: a damaged save was set aside")
}

// Returns what a Mender makes of the input, which it gets in chunks of this size.
fn mended(input: [u8], chunk_size: Int = 1000) -> Text {
  var mender = Mender.new()
  var output = List<u8>()
  var chunks = input.chunks(chunk_size).map(chunk => copy chunk).reversed()
  while mender.next(() => chunks.pop()) is some(chunk) { output.extend(chunk) }
  output.utf8_lossy()
}

const mail = "From a@x Tue Mar 12 10:30:00 2024\nSubject: Hello\n"

test "joints are mended wherever the input's chunks end" {
  input = "{mail}\nBye{mail}\u{feff}{mail}>{mail}\nFrom me {mail}Bye"
  expect mended(input, each(1..=input.size))
    == "{mail}\nBye\n{mail}{mail}>{mail}\nFrom me \n{mail}Bye"
}

test "nothing is changed unless a dated From line is stuck to text, with a header after it" {
  input = each(
    "",
    "{mail}\n{mail}",
    "Sent From a@x\nString: A\n",
    "Sent From - 2 UPSes\nString: A\n",
    "Sent From \nString: A\n",
    "Sent From a@x at 10:30 in 2024\nString: A\n",
    "Sent From a@x on 12 March 2024\nString: A\n",
    "Sent From a@x Tue Mar 12 10:30:00 2024\nBattery string: A\n",
    "Sent From a@x Tue Mar 12 10:30:00 2024\n",
    "Sent From a@x Tue Mar 12 10:30:00 2024",
  )
  expect mended(input, each(1, 1000)) == input
}

// README.md gives this as a limit of the rule.
expect mended("Sent From East on 12 March 2024 10:30\nString: A")
  == "Sent \nFrom East on 12 March 2024 10:30\nString: A"

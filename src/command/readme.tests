// README.md's examples, run as it shows them.
import server/scenarios { CommandResult, run_command, write_file }
import ../main { with_tool }

const readme: [u8] = embed "../../README.md"
const examples = embed "../../examples/"

const prompt = "$ tmp/main "

// Returns each run of indented lines, with the blank lines inside it, and without its indent.
fn indented_blocks() -> List<Text> {
  var blocks = List<Text>(), block = ""
  for line in readme.utf8_lossy().lines() {
    // As in Markdown, a block only begins after a blank line.
    if not block.is_empty() and line.strip_prefix("    ") is some(shown) {
      block.add("{shown}\n")
    } else if line.is_empty() {
      block.add("\n")
    } else {
      if not block.is_blank() { blocks.push("{block.trim()}\n") }
      block.clear()
    }
  }

  expect block.is_blank()
  blocks
}

// A change to the order of the draws would change every report that users have kept.
test "each command in README.md prints what it shows, from the project's top" with scenarios {
  commands = indented_blocks().filter(block => block.starts_with(prompt))
  expect commands.size == 3

  with_tool(() => {
    for (name, plan) in examples { write_file("examples/{name}", plan) }
    for command in commands {
      (arguments, some(shown)) = command.trim_prefix(prompt).cut('\n') else panic("its output")
      expect run_command(arguments) == CommandResult { stdout: shown }
    }
  })
}

test "each piece of a plan in README.md is from an example" {
  for block in indented_blocks().filter(block => not block.starts_with("$ ")) {
    for piece in block.split_text("\n\n") {
      expect examples.any(((_, plan)) => plan.contains(piece))
    }
  }
}

test "every example is accepted" with scenarios {
  with_tool(() => {
    for (_, plan) in examples { expect run_command("- -n 10", input: plan).exit_code == 0 }
  })
}

// The example in README.md runs as it's shown there.
import server/scenarios { read_file }
import /src/main { play }
import ./disk { export_file }
import ./user { press, quit, screen, start }

const readme: Str = embed "../../README.md"

test "README.md's keys give its picture" with scenarios {
  play(() => {
    program = start()
    press(program, "", "no markets yet")
    press(program, "s4\r1yx", "Exported to")
    picture = screen(program).lines().map(line => "    {line.trim_end()}\n").join("")
    expect readme.contains("\n\n{picture}\n")
    expect read_file(export_file) is some(html) and html.count("<section>") == 8
    expect quit(program) == 0
  })
}

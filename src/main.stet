import cli
import io
import ./menu

// Lists the stories in a kiosk's menu.
data Options { menu: cli.File }

Options is cli.Cli

fn main() -> u8 {
  options = cli.read<Options>("unopened") catch e { return cli.report(e) }
  for trail in menu.parse(io.read_text(options.menu.path())).stories {
    Console.print(trail.join(" > "))
  }

  0
}

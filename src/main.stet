import cli
import ./judging
import ./options
import ./report

fn main() -> u8 {
  command = options.read_command() catch e { return cli.report(e) }
  exit = match command {
    :list(search) => report.print_search(search)
    :judge(judge, file, search) => judging.judge_file(judge, file.path(), search)
  }

  exit.code
}

import server/scenarios { CommandResult, run_command }
import ./main { with_tool }

test "the script has each card's claim, citation and highlighted words" with scenarios {
  expected = """
    READING SCRIPT

    == Ana ==

    1. The ban works
       Li 19, a chemist
       > The ban will cut smog

    2. So vote for it

    == b.html ==

    3. The ban works
       Roy 21
       > the air cleared

    """

  with_tool(() => {
    expect run_command("--only script a.html b.html") == CommandResult { stdout: expected }
  })
}

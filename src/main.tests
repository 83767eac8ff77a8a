// These tests run the real main on a simulated machine.
import server/scenarios { CommandResult, run_command, start_command, write_file }

const checkout: [u8] = embed "../examples/checkout.routines"

fn with_tool(scene: fn()) {
  scenarios.run(main, autostart: false, () => {
    write_file("checkout", checkout)
    scene()
  })
}

test "list prints every pair" with scenarios {
  expected = """
    discount: line 4 -> line 20
    discount: line 6 -> line 20
    discount: line 15 -> line 20
    price: line 3 -> line 9
    is_member: line 3 -> line 5
    coupon: line 3 -> line 8
    amount: line 9 -> line 10
    coupon: line 13 -> line 14
    price: line 19 -> line 20
    price: line 19 -> line 22
    saving: line 20 -> line 21
    saving: line 21 -> line 22
    amount: line 22 -> line 23
    13 pairs

    """
  with_tool(() => {
    expect run_command("list checkout") == CommandResult { stdout: expected }
  })
}

test "list names the lines that no test can get to" with scenarios {
  with_tool(() => {
    write_file("dead", "entry f(x)\nreturn x\nx = x + 1\nend\nroutine unused(y)\nend\n")
    expect run_command("list dead").stdout
      == "x: line 1 -> line 2\nleft out, since no test can get there: lines 3, 5\n1 pair\n"
  })
}

fn refusal(message: Str) -> CommandResult {
  CommandResult { exit_code: 2, stderr: "defuse: {message}\n" }
}

test "a program that can't be read is refused" with scenarios {
  with_tool(() => {
    write_file("typo", "entry f()\n  goto nowhere\nend\n")
    write_file("binary", [u8(0xff)])
    expect run_command("list typo") == refusal("typo:2: this routine has no label called nowhere")
    expect run_command("list binary") == refusal("binary: it isn't UTF-8 text")
    expect run_command("list absent") == refusal("absent: no such file or folder")
    expect run_command("list").exit_code == 2
  })
}

test "a reader that goes away ends the tool with 141" with scenarios {
  with_tool(() => {
    process = start_command("list checkout")
    process.close_output()
    expect process.wait_for_exit(1m) == 141
  })
}

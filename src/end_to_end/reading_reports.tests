// How the tests in a report are named, what marks their outcomes, and files of several reports.
import server/scenarios { run_command, write_file }
import ../main { expect_untouched, printed, refused, with_tool }
import ../samples { cart_of, declaration }

test "a broken test isn't quarantined for the passes of a namesake in another file or package"
    with scenarios {
  with_tool(() => {
    write_file(
      "web.xml",
      """
        <testsuites>
          <testsuite name="Button">
            <testcase name="renders" file="web/Button.test.js"><failure/></testcase>
          </testsuite>
          <testsuite name="Util" package="shop">
            <testcase name="parses"><failure/></testcase>
          </testsuite>
        </testsuites>
        """,
    )

    write_file(
      "admin.xml",
      """
        <testsuites>
          <testsuite name="Button" file="admin/Button.test.js"><testcase name="renders"/></testsuite>
          <testsuite name="Util" package="billing"><testcase name="parses"/></testsuite>
        </testsuites>
        """,
    )

    for revision in ["a", "b"] {
      expect run_command("record -r {revision} --evidence 1 web.xml admin.xml") == printed(1, """
        FAILED: 2 passed, 2 failed, 0 skipped

        Failed outside quarantine:
          shop > Util > parses
          web/Button.test.js > Button > renders

        Quarantine is empty.
        """)
    }
  })
}

test "a test keeps its name wherever it's built, and whichever element gives its file"
    with scenarios {
  with_tool(() => {
    write_file(
      "first.xml",
      """
        <testsuites>
          <testsuite name="cart">
            <testcase name="pays" file="/agent1/cart.php"><failure/></testcase>
          </testsuite>
          <testsuite name="tax.test.ts" package="shop" file="all.ts">
            <testcase name="rounds" file="tax.test.ts"><failure/></testcase>
          </testsuite>
        </testsuites>
        """,
    )

    write_file(
      "second.xml",
      """
        <testsuites>
          <testsuite name="cart"><testcase name="pays" file="C:\\agent2\\cart.php"/></testsuite>
          <testsuite name="tax.test.ts" package="shop" file="tax.test.ts">
            <testcase name="rounds" file=""/>
          </testsuite>
        </testsuites>
        """,
    )

    expect run_command("record -r a --evidence 1 first.xml second.xml") == printed(0, """
      PASSED: 0 passed, 2 failed, 0 skipped

      Failed in quarantine:
        cart > pays
        shop > tax.test.ts > rounds

      Quarantine (2 of 10):
        cart > pays  (flaked on 1 revision, clean streak 0)
        shop > tax.test.ts > rounds  (flaked on 1 revision, clean streak 0)
      """)
  })
}

test "a test whose name isn't UTF-8 doesn't share another's quarantine" with scenarios {
  with_tool(() => {
    // These are two Russian words, in Windows-1251.
    login: List<u8> = [0xe2, 0xf5, 0xee, 0xe4]
    price: List<u8> = [0xf6, 0xe5, 0xed, 0xe0]
    (start, end) = ("<testsuite><testcase name='", "</testcase></testsuite>")
    write_file("login", concat([start, login, "'><flakyFailure/>", end]))
    write_file("price", concat([start, price, "'><failure/>", end]))

    expect run_command("record -r a --evidence 1 login").exit_code == 0
    expect run_command("record -r b --evidence 1 price").exit_code == 1
  })
}

test "a test with an unknown outcome refuses the run, and leaves the history as it was"
    with scenarios {
  with_tool(() => {
    write_file(
      "odd.xml",
      """
        <testsuite name="cart">
          <testcase name="adds"/>
          <testcase name="pays" status="crashed"/>
        </testsuite>
        """,
    )

    expect run_command("record -r a PM").exit_code == 1
    expect_untouched(() => {
      expect run_command("record -r c PP odd.xml")
        == refused(`odd.xml has the unknown outcome "crashed" for cart > pays`)
    })
  })
}

test "an unknown outcome gives way to the test's other marks" with scenarios {
  with_tool(() => {
    write_file(
      "words.xml",
      """
        <testsuite name="cart">
          <testcase name="adds" status="run"/>
          <testcase name="pays" status="panicked"><failure/></testcase>
          <testcase name="ships" status="untested"><skipped/></testcase>
          <testcase name="taxes" result="IGNORED"/>
        </testsuite>
        """,
    )

    expect run_command("record -r a words.xml") == printed(1, """
      FAILED: 1 passed, 1 failed, 2 skipped

      Failed outside quarantine:
        cart > pays

      Quarantine is empty.
      """)
  })
}

test "a test that only fails or is skipped stays out of quarantine" with scenarios {
  with_tool(() => {
    // GoogleTest 1.10 writes a skip this way, with no <skipped> inside it.
    write_file("skip", "<testsuite><testcase name='t1' status='run' result='skipped'/></testsuite>")
    for revision in ["a", "b"] {
      expect run_command("record -r {revision} PF").exit_code == 1
      expect run_command("record -r {revision} skip").exit_code == 0
    }

    expect run_command("record -r c PF").exit_code == 1
  })
}

test "a test that's marked <skip/> doesn't earn its way back" with scenarios {
  with_tool(() => {
    write_file("retry", cart_of("M", ["pays"]))
    write_file(
      "skip",
      "<testsuite name='cart' skipped='1'><testcase name='pays'><skip/></testcase></testsuite>",
    )

    expect run_command("record -r a --evidence 1 retry").exit_code == 0
    for revision in 1..=10 {
      expect run_command("record -r {revision} skip") == printed(0, """
        PASSED: 0 passed, 0 failed, 1 skipped

        Quarantine (1 of 10):
          cart > pays  (flaked on 1 revision, clean streak 0)
        """)
    }
  })
}

test "a retry explains the runner's code, and marks count with a prefix or in capitals"
    with scenarios {
  with_tool(() => {
    write_file("whole.xml", cart_of("P", ["adds"]) + cart_of("P", ["pays"]))
    write_file("retry.xml", cart_of("PM"))
    write_file(
      "marks.xml",
      """
        <testsuite name="cart" xmlns:j="urn:junit" skipped="2">
          <testcase name="adds"><j:failure/></testcase>
          <testcase name="pays"><skip/></testcase>
          <testcase name="ships"><attachments/></testcase>
          <testcase name="taxes"><Ignored/></testcase>
        </testsuite>
        """,
    )

    quarantine = "Quarantine (1 of 10):\n  cart > pays  (flaked on 1 revision, clean streak 0)"
    expect run_command("record -r a whole.xml").exit_code == 0
    expect run_command("record -r c --runner-exit 101 --evidence 1 retry.xml") == printed(0, """
      PASSED: 1 passed, 1 failed, 0 skipped

      Failed in quarantine:
        cart > pays

      {quarantine}
      """)

    expect run_command("record -r d --clean-runs 1 marks.xml") == printed(1, """
      FAILED: 1 passed, 1 failed, 2 skipped

      Failed outside quarantine:
        cart > adds

      {quarantine}
      """)

    expect run_command("status") == printed(0, "3 tests, 3 runs, 0 outages\n\n{quarantine}")
  })
}

test "a file may hold several whole reports" with scenarios {
  with_tool(() => {
    write_file(
      "whole.xml",
      """
        <?xml version="1.0"?><?xml-stylesheet href="junit.xsl"?><testsuite name="cart"><testcase name="adds"/></testsuite>
        <?xml version="1.0"?><testsuite name="cart"><testcase name="pays"><system-out><![CDATA[<?xml version="1.0"?>]]></system-out></testcase></testsuite>
        <?xml version="1.0"?><testsuite name="cart" tests="0"></testsuite>
        """,
    )

    expect run_command("record -r a whole.xml")
      == printed(0, "PASSED: 2 passed, 0 failed, 0 skipped\n\nQuarantine is empty.")
  })
}

test "a report that stops after its declaration refuses the run, wherever it is in its file"
    with scenarios {
  with_tool(() => {
    (adds, pays) = (cart_of("P", ["adds"]), cart_of("P", ["pays"]))
    write_file("last.xml", adds + declaration)
    write_file("middle.xml", adds + declaration + pays)
    write_file("first.xml", declaration + adds)

    expect run_command("record -r a PP").exit_code == 0
    expect_untouched(() => {
      for name in ["last.xml", "middle.xml", "first.xml"] {
        expect run_command("record -r b {name}")
          == refused("{name} isn't a JUnit XML report: an XML declaration has no report after it")
      }
    })
  })
}

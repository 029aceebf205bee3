// What `draw --letters` prints.
import server/scenarios { run_command, start_command }
import ./main { no_tiling_after, no_tilings, prints, refuses, with_tool }
import ./model
import ./numbering
import ./outline
import ./samples { Sample }
import ./totals

test "--letters writes each pentomino in its letter, whichever way up it is" with scenarios {
  with_tool(() => {
    expect run_command("draw 0,last pentominoes -w 3 -l 20 --each pentominoes=1 --letters")
      == prints("""
        Tiling 0 of 8
        VLLLLFTTTWWZIIIIIXUU
        VLNNFFFTWWYZZZPPXXXU
        VVVNNNFTWYYYYZPPPXUU

        Tiling 7 of 8
        UUXPPPZYYYYWTFNNNVVV
        UXXXPPZZZYWWTFFFNNLV
        UUXIIIIIZWWTTTFLLLLV
        """)
    expect run_command(
      "draw 100 pentominoes -w 8 -l 8 --hole 4,4 --hole 4,5 --hole 5,4 --hole 5,5 --each pentominoes=1 --letters"
    )
      == prints("""
        Tiling 100 of 520
        YNNNUULI
        YYXNNULI
        YXXXUULI
        YFX..LLI
        FFF..WWI
        VZFTTTWW
        VZZZTPPW
        VVVZTPPP
        """)
  })
}

test "a capital goes by the piece as it lies, however it was named" with scenarios {
  with_tool(() => {
    expect run_command("draw 1050 L4 S4 2x2 xxx/.x. -w 4 -l 8 --letters") == prints("""
      Tiling 1050 of 6439
      LLLZZTTT
      LOOTZZTJ
      JOOTTSSJ
      JJJTSSJJ
      """)
    expect run_command("draw 0 xxx/x.. --turns fixed --board xxx/x.. --letters")
      == prints("Tiling 0 of 1\nLLL\nL..")
    expect run_command("draw 0 L4 --board xxx/..x --letters") == prints("Tiling 0 of 1\nJJJ\n..J")
  })
}

test "the other pieces take small letters, from a in each tiling" with scenarios {
  with_tool(() => {
    expect run_command("draw 0,24 domino L3 --board xxx/xx./xxx/xxx/.xx --letters") == prints("""
      Tiling 0 of 27
      Laa
      LL.
      bcc
      bdd
      .ee

      Tiling 24 of 27
      abb
      ac.
      dce
      dLe
      .LL
      """)
    expect run_command("draw 12 2x3 1x3 --turns rotate -w 3 -l 6 --letters") == prints("""
      Tiling 12 of 52
      aaIbbI
      aaIbbI
      aaIbbI
      """)
    expect run_command("draw 0 monomino -w 1 -l 29 --hole 1,3 --letters") == prints("""
      Tiling 0 of 1
      ab.cdefghijklmnopqrstuvwxyzab
      """)
  })
}

test "a piece gives up its capital if an earlier neighbor has it" with scenarios {
  with_tool(() => {
    expect run_command("draw 0,1 L3 -w 2 -l 3 --letters")
      == prints("Tiling 0 of 2\nLLa\nLaa\n\nTiling 1 of 2\nLaa\nLLa")
    expect run_command("draw 0,1 I3 I4 -w 1 -l 7 --letters")
      == prints("Tiling 0 of 2\nIIIIaaa\n\nTiling 1 of 2\nIIIaaaa")
    expect run_command("draw 0,9 Y5 -w 5 -l 10 --letters") == prints("""
      Tiling 0 of 10
      YaaaaYbbbb
      YYcaYYYYbY
      YccccddddY
      YeYYYYfdYY
      eeeeYffffY

      Tiling 9 of 10
      YYYYaYYYYb
      cYdaaaaYbb
      cddddeeeeb
      ccYffffeYb
      cYYYYfYYYY
      """)
  })
}

test "a piece skips its neighbors' small letters, and takes a digit if they have all"
    with scenarios {
  with_tool(() => {
    expect run_command("draw 0 monomino -w 2 -l 26 --letters") == prints("""
      Tiling 0 of 1
      abcdefghijklmnopqrstuvwxyz
      bcdefghijklmnopqrstuvwxyza
      """)
    expect run_command("draw 0,1,2 monomino 1x26 -w 3 -l 26 --use 1x26=1 --letters") == prints("""
      Tiling 0 of 3
      aaaaaaaaaaaaaaaaaaaaaaaaaa
      bcdefghijklmnopqrstuvwxyzb
      cdefghijklmnopqrstuvwxyzac

      Tiling 1 of 3
      abcdefghijklmnopqrstuvwxyz
      00000000000000000000000000
      abcdefghijklmnopqrstuvwxyz

      Tiling 2 of 3
      abcdefghijklmnopqrstuvwxyz
      bcdefghijklmnopqrstuvwxyza
      00000000000000000000000000
      """)
  })
}

test "a number is the same tiling of the same total, in letters or in outlines" with scenarios {
  set_time_limit(120s)
  seed = each(0..200)
  sample = Sample.from_seed(seed).small()
  limits = if seed % 2 == 0 { sample.some_limits(seed) } else { [] }
  arguments = "{sample.arguments()} {limits.map(limit => limit.arguments()).join(" ")}"
  total = totals.total(sample.puzzle(limits))
  number = total.shr(1)
  with_tool(() => {
    outlined = run_command("draw {number} {arguments}")
    lettered = run_command("draw {number} {arguments} --letters")
    if total.is_zero() {
      expect outlined == no_tilings and lettered == no_tilings
      return
    }

    found = numbering.tilings(sample.puzzle(limits), _ => [number])[0]
    heading = "Tiling {number} of {total}"
    expect outlined == prints("{heading}\n{outline.draw(found, sample.length)}")
    expect lettered == prints("{heading}\n{model.in_letters(found.board, found.pieces)}")
  })
}

test "draw fails in the same ways with --letters" with scenarios {
  with_tool(() => {
    expect run_command("draw 0,3 domino -w 2 -l 3 --letters") == no_tiling_after(2)
    expect run_command("draw 0 domino -w 31 -l 31 --letters") == no_tilings
    expect run_command("draw 0 domino -w 2 -l 3 --use domino=5..4 --letters")
      == refuses("--use has a range that runs backward")
  })
}

test "the other commands refuse --letters" with scenarios {
  command = each("total domino -w 2 -l 3", "count domino -w 2 -l 3", "shapes domino")
  with_tool(() => {
    expect run_command("{command} --letters") == refuses("unknown option --letters (see --help)")
  })
}

test "rows of letters are left whole in a terminal" with scenarios {
  with_tool(() => {
    process = start_command("draw 0 I4 -w 1 -l 400 --letters", has_terminal: true)
    expect process.wait_for_exit(1m) == 0
    row = List.filled_by(50, i => "IIII" + "{Char('a' + u8(i % 26))}".repeat(4)).join("")
    expect process.terminal_output().lines() == ["Tiling 0 of 1", row]
  })
}

test "the help describes --letters" with scenarios {
  command = each("", "draw")
  with_tool(() => {
    expect run_command("{command} --help").stdout.contains("--letters")
  })
}

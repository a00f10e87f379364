// What a job prints.
import server/scenarios { CommandResult, run_command }
import ../testing/commands { quiet_scene, with_scene }

test "prints a report on each period" with scenarios {
  with_scene(quiet_scene, () => {
    expect run_command("scene out") == CommandResult {
      stdout: """
        Period 1, dry (steps 0 to 2, #ffa62b)
          oak: not linked. Pieces: 7 at the patch, 0 carried, 0 in the nest.
        Period 2, wet (steps 3 to 4, #2ec4f0)
          oak: not linked. Pieces: 7 at the patch, 0 carried, 0 in the nest.

        """,
    }
  })
}

test "the ants strip a far patch as well as two beside the nest" with scenarios {
  text = """
    size 120 80
    ants 60
    strong 500
    nest 60 50 4
    patch west 40 50 6 90
    patch east 80 50 6 70
    patch far 60 8 6 30
    period day 8000
    """
  with_scene(text, () => {
    expect run_command("scene out") == CommandResult {
      stdout: """
        Period 1, day (steps 0 to 7999, #ffa62b)
          west: not linked. Pieces: 0 at the patch, 0 carried, 90 in the nest.
          east: not linked. Pieces: 0 at the patch, 0 carried, 70 in the nest.
          far: not linked. Pieces: 0 at the patch, 0 carried, 30 in the nest.

        """,
    }
  })
}

test "names are reported as they're written, and a tone that's missed as 0" with scenarios {
  text = """
    size 60 40
    ants 0
    nest 10 20 4
    patch <fig&"oak"> 45 20 6 70
    period ]]>--día 10 #102030
    """
  with_scene(text, () => {
    expect run_command("scene out --svg") == CommandResult {
      stdout: """
        Period 1, ]]>--día (steps 0 to 9, #102030)
          <fig&"oak">: not linked. Pieces: 70 at the patch, 0 carried, 0 in the nest.
          Inked pixels: 0 at 1, 0 at 3, 0 at 9, 0 at 27.

        """,
    }
  })
}

test "without --svg, tones add nothing to the report" with scenarios {
  text = """
    size 9 1
    ants 2000
    nest 0 0 1
    stone 5 0 1
    patch near 3 0 1 0
    patch behind 8 0 1 40
    tones 1 2 3 4 5 6 7 500
    period day 1000
    """
  with_scene(text, () => {
    expect run_command("scene out") == CommandResult {
      stdout: """
        Period 1, day (steps 0 to 999, #ffa62b)
          near: linked by a chain of 2 pixels. Pieces: 0 at the patch, 0 carried, 0 in the nest.
          behind: not linked. Pieces: 40 at the patch, 0 carried, 0 in the nest.

        """,
    }
  })
}

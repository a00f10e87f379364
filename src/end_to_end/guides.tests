// Which puddles and chains each period's guides have.
import server/scenarios { run_command }
import ../scene_file
import ../shape_outline { lumpy_outline }
import ../testing/commands { saved_svg, three_puddles, with_scene }
import ../testing/polygons { center_of, point_of }

test "a period's guides have just the puddles that stood at any of its steps" with scenarios {
  // No glimpse sees the first of these two, and the other lasts from one period into the next.
  text = "{three_puddles}\npuddle 5 5 1 from 3 to 4\npuddle 45 5 1 from 4 to 6"
  outlines = scene_file.parse(text).puddles.map(puddle => lumpy_outline(puddle.area))
  with_scene(text, () => {
    expect run_command("scene out --svg").exit_code == 0
    standing: List<List<Int>> = [[0], [1, 4, 5], [2, 5]]
    for index, puddles in standing {
      shapes = saved_svg().child("period-{index + 1}-guides").children
      expect shapes.map(shape => shape.points())
        == puddles.map(puddle => outlines[puddle].map(point_of))
    }
  })
}

test "a period's guides have just the chains that are reported" with scenarios {
  text = """
    size 9 1
    ants 2000
    nest 0 0 1
    patch <far> 8 0 1 900000
    patch home 2 0 1 0
    puddle 4 0 1 from 1000
    period dry 1000
    period wet 1
    """
  with_scene(text, () => {
    lines = run_command("scene out --svg").stdout.lines().filter(line => line.contains("linked"))
    expect lines.map(line => line.cut('.').0.trim()) == [
      "<far>: linked by a chain of 7 pixels",
      "home: linked by a chain of 1 pixel",
      "<far>: not linked",
      "home: linked by a chain of 1 pixel",
    ]
    svg = saved_svg()
    expect svg.ids() == ["period-1", "period-2", "guides", "period-1-guides", "period-2-guides"]
    [far, home] = svg.child("period-1-guides").children else panic("two patches are linked")
    expect far.name == "polyline" and far.title() == "&lt;far&gt;" and home.title() == "home"
    expect far.points() == [7, 6, 5, 4, 3, 2, 1].map(x => center_of(x, 0))
    expect home.points() == [center_of(1, 0), center_of(1, 0)]
    [puddle, chain] = svg.child("period-2-guides").children else panic("one patch is linked")
    expect puddle.name == "polygon" and chain == home
    expect svg.child("period-2-guides").get("stroke") == "#176278"
  })
}

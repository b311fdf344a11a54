import random
import ./helpers { ToolCount, crease, cut, planted_run, rail }

test "a mark counts each time that it comes, and only tools of its kind are near it" {
  outlook = Outlook(rail(0, "KWK", 10, 100), [[cut(45), crease(95)], [cut(45)]])
  expect outlook.distance([20, 50, 90]) == 25 + 45 + 25
}

test "a jammed tool is near no mark, even one that it stands on" {
  var tools = rail(0, "KK", 10, 100)
  tools[0] = tools[0].jammed_at(45)
  expect Outlook(tools, [[cut(45)]]).distance([45, 90]) == 45
}

test "a mark that no tool can make is left out" {
  expect Outlook(rail(0, "KK", 10, 100), [[crease(40)]]).is_empty()
}

test "the distance is what trying every tool for every mark gives" (seed: u32, count: ToolCount) {
  var rng = random.new(seed), total = 0
  run = planted_run(edit rng, count, 4)
  for marks in run.orders {
    for mark in marks {
      var gaps = List<Int>()
      for at, tool in run.tools {
        if tool.kind == mark.kind { gaps.push((run.start[at] - mark.step).abs()) }
      }

      total += gaps.min() else panic("each order is possible")
    }
  }

  expect Outlook(run.tools, run.orders).distance(run.start) == total
}

// A saved session names its problem by a seed, so a problem and a session have to open as they did.
import codec
import sha256
import test_tabs { css, role }
import ./factor { undiluted }
import ./minimum { Minimum }
import ./page_helpers { open_saved }
import ./problem { Problem, Ticket }
import ./skill { Skill }

fn described(problem: Problem) -> Text {
  kit = problem.request.kit
  targets = problem.request.targets.map(it => "{it.amount} {problem.strength_at(it.factor)}")
  steps = problem.working_plan.steps.map(it => "{it.source} {it.transfer} {it.water}")
  "{problem.dye.name} {problem.strength_at(undiluted)} {kit.stock_volume} {kit.pipette_min} "
    + "{kit.capacity}; {targets.join(", ")}; {steps.join(", ")}"
}

test "a seed gives the problem that it gave before there were jobs" {
  var problems = List<Text>()
  for skill in Skill.all {
    for level in 1..=3 {
      for seed in 0..12 {
        problems.push(described(Problem(Ticket { skill, level, seed: u32(seed) })))
      }
    }
  }

  expect codec.hex(sha256.sha256(problems.join("\n")))
    == "bbab1761e55def025f13941ee9ba1d56e3310cbb88afb922d8b48106034e0177"
}

test "a seed with a chosen minimum gives the problem that it first gave" {
  var problems = List<Text>()
  for minimum in Minimum.all.filter(it => it != :any) {
    for skill in Skill.all {
      for level in 1..=3 {
        for seed in 0..2 {
          problems.push(described(Problem(Ticket { skill, level, seed: u32(seed), minimum })))
        }
      }
    }
  }

  expect codec.hex(sha256.sha256(problems.join("\n")))
    == "494e1ba27099281717d8f189c349eea3f087382bc4f9a447bf978ed2be877b05"
}

test "a session that was saved before there were jobs opens with its problem and plan"
    with test_tabs {
  saved = `{"ticket":{"skill":"factors","level":1,"seed":156},`
    + `"draft":{"rows":[{"source":0,"transfer":"20","water":"180"}]},"stage":"open",`
    + `"progress":{"parts":3,"factors":0,"leftover":0,"owed":["leftover"]}}`
  tab = open_saved(saved)
  expect tab.texts(css(".targets strong")) == ["200 µL at 50 µg/mL"]
  expect tab.value("Transfer into tube A") == "20" and tab.value("Water in tube A") == "180"
  expect tab.count(css(".earned")) == 3 and tab.count(css(".owed")) == 1
  expect not tab.is_visible(role(:tab, "A working plan"))
}

test "one that was won opens with its result" with test_tabs {
  saved = `{"ticket":{"skill":"factors","level":1,"seed":156},"draft":{"rows":[`
    + `{"source":0,"transfer":"20","water":"180"},{"source":1,"transfer":"50","water":"150"}]},`
    + `"last_run":{"steps":[{"source":0,"transfer":200,"water":1800},`
    + `{"source":1,"transfer":500,"water":1500}]},"stage":"won",`
    + `"progress":{"parts":0,"factors":1,"leftover":0,"owed":[]}}`
  tab = open_saved(saved)
  expect tab.texts(css(".consequence")) == ["Your first run worked, so this problem is a win."]
  expect tab.is_visible(role(:tab, "A working plan"))
}

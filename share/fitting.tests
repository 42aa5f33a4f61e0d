import random { Rng }
import ./by_hand
import ./load { artists, scientists }
import ./planner { planner_beside }
import ./term { spring }
import ./work { minutes_of, spring_without, with_nights, work_in }

// Artists have no room on March 2, and Scientists have 40 minutes on March 3.
fn busy() -> Planner {
  planner_beside([work_in("art", 2, 3, 60), work_in("biology", 3, 4, 20)])
}

fn fitted(planner: Planner, work: Work) -> Work {
  :fitted(found) = fit(planner, work) else panic("it doesn't fit")
  found
}

test "fitting sets just the nights that are over their room" {
  essay = work_in("english", 1, 5, 151)
  expect fitted(busy(), essay) == with_nights(essay, [(2, 0), (3, 40)])
  expect minutes_of(fitted(busy(), essay)) == [56, 0, 40, 55]
  expect minutes_of(fitted(busy(), with_nights(essay, [(4, 51)]))) == [60, 0, 40, 51]
}

test "fitting can fill the nights exactly, and no further" {
  expect minutes_of(fitted(busy(), work_in("english", 1, 5, 160))) == [60, 0, 40, 60]
  expect fit(busy(), work_in("english", 1, 5, 161)) == :too_many(1)
}

test "fitting doesn't raise a night that's set below its room" {
  essay = with_nights(work_in("english", 1, 5, 200), [(2, 0)])
  expect fit(planner_beside([]), essay) == :too_many(20)
}

test "work that's over the limit has room for what it already has, unless its subject changes" {
  planner = planner_beside([], current: with_nights(work_in("english", 1, 3, 100), [(1, 90)]))
  expect minutes_of(fitted(planner, work_in("english", 1, 3, 150))) == [90, 60]
  expect fit(planner, work_in("art", 1, 3, 150)) == :too_many(30)
}

test "fitting keeps a setting on a holiday, unless the total no longer has room for it" {
  planner = planner_beside([work_in("art", 15, 16, 10)], term: spring_without(16, 16))
  (essay, held) = (work_in("english", 15, 18, 110), each(60, 61))
  kept: List<(Int, Int)> = if held == 60 { [(15, 50), (16, 60)] } else { [(15, 50)] }
  expect fitted(planner, with_nights(essay, [(16, held)])) == with_nights(essay, kept)
}

fn draw_work(edit rng: Rng, subject: Str, most: Int) -> Work {
  start = rng.between(1, 4)
  work_in(subject, start, rng.choice([5, 9, 16]) else never, rng.between(1, most))
}

// This draws until some work has fitted and some hasn't. It may have set nights, and may have
// begun.
test "fitting agrees with a slow model, and what it fills in can be saved at once" (seed: u32) {
  var rng = random.new(seed), outcomes = Set<Bool>()
  while outcomes.size < 2 {
    others = ["art", "biology", "english"].map(subject => draw_work(edit rng, subject, 120))
    unset = draw_work(edit rng, "english", 200)
    current = if rng.chance(0.5) {
      some(Work { ..unset, minutes: rng.between(1, 200) })
    } else {
      none
    }

    settings = rng.sample([1, 2, 3, 4, 8], rng.below(4)).map(day => (day, rng.between(0, 60)))
    planner = planner_beside(others, today: rng.between(1, 4), current: current)
    work = planner.as_saved(with_nights(unset, settings))
    if planner.problem(work) is not none or planner.room.overloads(work).is_empty() { continue }

    (shares, excess) = by_hand.fitted(spring(), [artists, scientists], others, current, work)
    outcomes.add(excess > 0)
    match fit(planner, work) {
      :too_many(minutes) => expect minutes == excess and excess > 0
      :fitted(found) => {
        expect excess == 0 and planner.as_saved(found).spread(spring().nights()) == shares
        expect planner.fits(found)
        expect settling.objection(spring(), planner.today, [], found) is none
      }
    }
  }
}

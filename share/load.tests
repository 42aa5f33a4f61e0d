import ./term { march, spring }
import ./work { work_in }

pub const artists = Group { name: "Artists", students: 12, subject_ids: ["art", "english"] }

pub const scientists = Group {
  name: "Scientists",
  students: 20,
  subject_ids: ["biology", "english"],
}

fn room_beside(others: [Work], current: [Work] = []) -> Room {
  Room(spring().nights(), 60, [artists, scientists], others, current)
}

test "a group's load has the work in its own subjects, and no other" {
  works = [work_in("art", 1, 3, 41), work_in("english", 2, 5, 30), work_in("biology", 4, 9, 50)]
  expect nightly(artists, works, spring().nights())[..6] == [21, 30, 10, 10, 0, 0]
  expect nightly(scientists, works, spring().nights())[..6] == [0, 10, 10, 35, 25, 0]
}

test "reaching the limit is fine, and one leftover minute more is an overload" {
  room = room_beside([work_in("biology", 1, 3, 80)])
  expect room.overloads(work_in("english", 1, 3, 40)).is_empty()
  monday = HeavyNight { night: march(1), minutes: 61 }
  expect room.overloads(work_in("english", 1, 3, 41))
    == [Overload { group: "Scientists", students: 20, nights: [monday] }]
}

test "a night that's already over the limit only stops the work that adds to it" {
  room = room_beside([work_in("biology", 1, 2, 90)])
  expect room.overloads(work_in("english", 2, 3, 60)).is_empty()
  expect room.overloads(work_in("art", 1, 2, 60)).is_empty()
  expect room.overloads(work_in("english", 1, 2, 1)).size == 1
}

test "an assignment that's over the limit may stay or shrink, but not grow or change subject" {
  room = room_beside([], current: [work_in("art", 1, 2, 90)])
  expect room.overloads(work_in("art", 1, 2, each(90, 75))).is_empty()
  expect room.overloads(work_in("art", 1, 2, 91)).map(it => it.group) == ["Artists"]
  expect room.overloads(work_in("english", 1, 2, each(90, 61))).map(it => it.group)
    == ["Artists", "Scientists"]
  expect room.overloads(work_in("english", 1, 2, 60)).is_empty()
}

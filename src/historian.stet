// Makes up the workload of a mine's process historian.
//
// The plant has a tag for each instrument. Each hour, every tag gets a block of samples, which
// links to the block before, and its oldest block expires. A tag's latest alarm keeps the block
// that it happened in. Now and then, an operator annotates a recent block. There's a pause each
// midnight.
import random

const hours_kept = 48
const tag_bytes = 48
const block_bytes = 240
const alarm_bytes = 32
const alarm_chance = 0.01
const annotation_chance = 0.02

// A tag's link slots.
const newest_block = 0
const latest_alarm = 1

pub fn generate<E>(tags: Size, hours: Size, seed: Int, print: fn(Str) fails E) {
  var rng = random.new(seed)
  print("new plant {tags} 0\nroot plant\n")
  for tag in 0..tags {
    print("new tag{tag} 2 {tag_bytes}\nlink plant {tag} tag{tag}\n")
  }

  for hour in 0..hours {
    for tag in 0..tags { print(steps_for(tag, hour, edit rng)) }
    if hour % 24 == 23 { print("pause\n") }
  }
}

fn block_name(tag: Size, hour: Size) -> Text { "block{tag}.{hour}" }

fn steps_for(tag: Size, hour: Size, edit rng: random.Rng) -> Text {
  block = block_name(tag, hour)
  var steps = "new {block} 1 {block_bytes}\n"
  if hour > 0 { steps.add("link {block} 0 {block_name(tag, hour - 1)}\n") }
  steps.add("link tag{tag} {newest_block} {block}\n")
  if hour >= hours_kept {
    steps.add("unlink {block_name(tag, hour + 1 - hours_kept)} 0\n")
  }

  if rng.chance(alarm_chance) {
    alarm = "alarm{tag}.{hour}"
    steps.add("new {alarm} 2 {alarm_bytes}\nlink {alarm} 0 tag{tag}\nlink {alarm} 1 {block}\n")
    steps.add("link tag{tag} {latest_alarm} {alarm}\n")
  }

  if rng.chance(annotation_chance) {
    age = rng.below(min(hour + 1, hours_kept))
    steps.add("write {block_name(tag, hour - age)} 0 8\n")
  }

  steps
}

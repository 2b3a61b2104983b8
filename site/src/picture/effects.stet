// Sparks, crumbs and shaking, which answer what happens in a level. They're kept in tiles.
import math { tau }
import random
import ../rules/arena { Block, blocks_across }
import ../rules/level { Event }
import ./geometry { Vector, polar }
import ./pose { middle_of }

pub type Tint = white | sponge | dew | mint

// A spark is a square that shrinks to nothing over its life, which is in seconds.
pub data Spark {
  at: Vector,
  tint: Tint,
  size: F64,
  life: F64,
  velocity: Vector = Vector {},
  weight: F64 = 0.0,
  age: F64 = 0.0,
}

pub type Effects {
  pub readonly sparks: List<Spark> = [],
  pub readonly shake: F64 = 0.0,
  dice: random.Rng,
}

pub fn Effects.new() -> Effects { Effects { dice: random.new(3) } }

pub fn Effects.advance(edit self, seconds: F64) {
  @shake *= (-7.0 * seconds).exp()
  for edit spark in @sparks {
    spark.age += seconds
    spark.velocity = spark.velocity * (-3.0 * seconds).exp() + Vector { y: spark.weight * seconds }
    spark.at += spark.velocity * seconds
  }

  @sparks.retain(spark => spark.age < spark.life)
}

pub fn Effects.react(edit self, event: Event, runner: Vector) {
  feet = runner + Vector { y: 0.33 }
  match event {
    :moved(:jumped | :kicked | :landed) => @burst(feet, :white, count: 5, speed: 2.5)
    :moved(:pierced | :bumped) => @burst(runner, :sponge, count: 12, speed: 7.0)
    :gathered(block) => @burst(middle_of(block.center()), :dew, count: 22, speed: 9.0)
    :drilled => @pop_pockets(runner)
    :struck(block) => {
      @burst(middle_of(block.center()), :sponge, count: 26, speed: 14.0)
      @shake = 0.18
    }
    :was_caught => {
      @burst(runner, :white, count: 30, speed: 12.0)
      @shake = 0.35
    }
    :returned | :reached_checkpoint => @burst(runner, :mint, count: 24, speed: 10.0)
    :moved(:dashed) | :targeted => {}
  }
}

pub fn Effects.leave_trail(edit self, at: Vector) {
  @sparks.push(Spark { at, tint: :dew, size: 0.4, life: 0.3 })
}

fn Effects.burst(edit self, at: Vector, tint: Tint, count: Int, speed: F64) {
  for _ in 0..count {
    velocity = polar(@dice.float() * tau, speed * (0.3 + 0.7 * @dice.float()))
    (size, life) = (0.12 + 0.16 * @dice.float(), 0.35 + 0.45 * @dice.float())
    @sparks.push(Spark { at, tint, size, life, velocity, weight: speed * 2.0 })
  }
}

// Each new pocket near her flashes, and spills a few crumbs.
fn Effects.pop_pockets(edit self, runner: Vector) {
  @shake = 0.3
  for y in 0..blocks_across {
    for x in 0..blocks_across {
      block = Block { x, y }
      at = middle_of(block.center())
      if block.is_room() or (at - runner).length() > 24.0 { continue }
      @sparks.push(Spark { at, tint: :white, size: 1.0, life: 0.3 })
      @burst(at, :sponge, count: 3, speed: 6.0)
    }
  }
}

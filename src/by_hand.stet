// The budget's sums as the guide gives them, for claims to compare the code with. Nothing here is
// built. Each uses only what a clock's keeper is shown, so keep secrets out of them.
import ./clocks { Kind, Timepiece }

pub spec fn slack(kind: Kind) -> Int { kind.wander + 3 * max(kind.per_degree, -kind.per_degree) }

pub spec fn known_part(clock: Timepiece, forecast: Int) -> Int {
  clock.kind.per_degree * (forecast - 20) + clock.kind.per_day * clock.age + clock.trim
}

pub spec fn least_bias(clock: Timepiece) -> Int { clock.learned_bias?.least else -clock.kind.bias }

pub spec fn most_bias(clock: Timepiece) -> Int { clock.learned_bias?.most else clock.kind.bias }

pub spec fn least_rate(clock: Timepiece, forecast: Int) -> Int {
  least_bias(clock) + known_part(clock, forecast) - slack(clock.kind)
}

pub spec fn most_rate(clock: Timepiece, forecast: Int) -> Int {
  most_bias(clock) + known_part(clock, forecast) + slack(clock.kind)
}

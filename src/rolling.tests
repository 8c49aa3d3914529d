import ../share/stock { Moved }

pub fn sale(quantity: Moved, minute: Minute) -> Movement {
  Movement { kind: :sale, quantity, minute }
}

pub fn delivery(quantity: Moved, minute: Minute) -> Movement {
  Movement { kind: :delivery, quantity, minute }
}

fn forty_at(minute: Minute) -> Count { Count { quantity: 40, minute } }

test "an early count is rolled forward through the movements that follow it" {
  movements = [sale(16, 120), delivery(12, 80), sale(1, 20), sale(3, 60)]
  expect steps(forty_at(50), movements, 100).map(step => step.effect) == [-3, 12]
  expect figure(forty_at(50), movements, 100) == 49
}

test "a late count is rolled backward, undoing the newest movement first" {
  movements = [sale(3, 110), sale(16, 99), delivery(12, 130), sale(1, 151)]
  expect steps(forty_at(150), movements, 100).map(step => step.effect) == [-12, 3]
  expect figure(forty_at(150), movements, 100) == 31
}

test "a sale in the official minute comes after the official moment" {
  expect figure(forty_at(50), [sale(3, 100)], 100) == 40
  expect figure(forty_at(150), [sale(3, 100)], 100) == 43
}

test "two sales that look alike are both applied" {
  expect figure(forty_at(50), [sale(3, 60), sale(3, 60)], 100) == 34
}

test "a count at the official moment, or with nothing since, stands as it is" {
  expect steps(forty_at(100), [sale(3, 99), sale(3, 101)], 100).is_empty()
  expect figure(forty_at(0), [], 4_000_000_000) == 40
}

test "only the count's own minute is a clash" {
  expect has_clash(forty_at(50), [sale(1, 10), delivery(1, 50)])
  expect not has_clash(forty_at(50), [sale(1, 49), sale(1, 51)])
}

test "close calls reach to the margin on both sides, and the nearest comes first" {
  movements = [44, 45, 52, 55, 56].map(minute => sale(1, minute))
  expect close_calls(forty_at(50), movements, 5).map(it => it.minute) == [52, 45, 55]
}

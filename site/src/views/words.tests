import /site/src/rules/dancers { follower }

fn first(count: Size) -> List<Dancer> { List.filled_by(count, index => follower(index)) }

expect roll_call(first(0)) == "nobody"
expect roll_call(first(1)) == "F1"
expect roll_call(first(3), at_most: 2) == "F1, F2 and F3"
expect roll_call(first(4), at_most: 2) == "F1, F2 and 2 others"

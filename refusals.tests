expect "{Refusal.unknown(7)}" == "there is no category 7"
expect "{Refusal.cycle([1, 2])}" == "the categories [1, 2] would form a cycle"
expect "{NoLink { child: 6, parent: 1 }}" == "there is no link from 6 to 1"

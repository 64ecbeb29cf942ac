// What a withdrawal does to a plan.
part of plan

// Adds an entry to those that are left out, which stay in order of their first numbers.
pub fn Plan.list_as_withdrawn(edit self, numbers: [Int]) {
  at = @left_out.partition_point(one => one.numbers[0] < numbers[0])
  @left_out.insert(at, LeftOut { numbers, reason: :withdrawn })
}

// Takes damaged files through reading, planning and wording, without running main.
import tasks
import ./layout
import ./obstacle
import ./reader
import ./report
import ./sample_files { short_part }

// Changes one byte of a valid file, or truncates the file there.
test "damaged input doesn't crash or hang the program" (position: u16, new_byte: u8?) {
  var input = copy short_part.bytes
  index = Int(position) % input.size
  if new_byte is some(byte) { input[index] = byte } else { input.truncate(index) }
  _ = tasks.isolated(limits: tasks.Limits { cpu: :total(1s), memory: 1 << 28 }, () => {
    part = reader.read_part(input) catch _ { return "" }
    if obstacle.find(part) is some(cause) { return report.describe_obstacle(part, cause) }
    report.describe_layout(part, layout.most_even(part) else panic("nothing is in the way"))
  })
}

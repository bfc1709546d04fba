// The table of thresholds that's printed for each procedure and listener.
import server/scenarios { run_command }
import ../main { with_tool }
import ../samples

test "thresholds are listed from quiet to loud" with scenarios {
  with_tool(() => {
    input = samples.study_text.replace("0 to 60", "-10 to 20").replace("start: 30", "start: 0")
    output = run_command("-", input: input.replace("lapse", "guess")).stdout
    expect output.lines()[2..11].map(line => line.words().first() else "").join(" ")
      == "-10 -5 0 5 10 15 20 above cap"
  })
}

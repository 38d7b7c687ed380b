// What `map` prints: first for one tape, and then for cassettes.
import server/scenarios { CommandResult, run_command, write_file }
import /src/main { announcements, lesson_with_leaders, two_and_two, two_tries, with_tool }
import /src/samples { perfect, question, questions }

test "map draws the tracks side by side" with scenarios {
  with_tool(() => {
    expected = """
      Question 1, 0:00.000 to 0:10.600
        A ????????????????????****************************rrrrrrrrrrrrrrrrrsssssss
        B ????????????????????****************************rrrrrrrsssssss..........
        C ????????????????????****************************rrrrrrrrrrrrrrrrrsssssss
        D ????????????????????****************************rrrrrrrrrrrrrrrrrsssssss

      ? question   * answer pause   r reply   h hint   s shared passage   . silence

      """
    expect run_command("map quiz") == CommandResult { stdout: expected }
  })
}

test "map leaves the leader out, and makes no introduction of it" with scenarios {
  with_tool(() => {
    second = "ask 4 What is half of ten? A, 5. B, 2.\npause 2\nreply A 1 Yes!\n"
    write_file("blank", "leader 0:07\n{two_and_two}\n{second}reply BCD 3 It is five.")
    expected = """
      Question 1, 0:07.000 to 0:18.305
        A ????????????????????????????????***************************rrrrrrrrrrrrr
        B ????????????????????????????????***************************rrrrrrr......
        C ????????????????????????????????***************************rrrrrrrrrrrrr
        D ????????????????????????????????***************************rrrrrrrrrrrrr

      Question 2, 0:18.305 to 0:27.510
        A ???????????????????????????????*****************.rrrrrrr................
        B ???????????????????????????????*****************.rrrrrrrrrrrrrrrrrrrrrrr
        C ???????????????????????????????*****************.rrrrrrrrrrrrrrrrrrrrrrr
        D ???????????????????????????????*****************.rrrrrrrrrrrrrrrrrrrrrrr

      ? question   * answer pause   r reply   h hint   s shared passage   . silence

      """
    expect run_command("map blank") == CommandResult { stdout: expected }
  })
}

test "map reads CR LF, and has no heading or announcement without a cassette line" with scenarios {
  with_tool(() => {
    top = "closing 3 Next cassette.\nleader 2\nopening 2 Welcome back.\n"
    write_file("lake", "{top}{two_tries}\nkeep\n{question(2)}".replace("\n", "\r\n"))
    expected = """
      Question 1, 0:02.000 to 0:26.660
        A ??????????????????***************rrrrrrrrrrrrrrrssssss************rrr...
        B ??????????????????***************rrrsssssshhhhhhhhh...************rrrrrr
        C ??????????????????***************rrrsssssshhhhhhhhh...************rrrrrr
        D ??????????????????***************rrrsssssshhhhhhhhh...************rrrrrr

      Question 2, 0:26.660 to 0:36.865
        A ??????????????????????????????????????????***************.rrrrrrrrrrrrrr
        B ??????????????????????????????????????????***************.rrrrrrrrrrrrrr
        C ??????????????????????????????????????????***************.rrrrrrrrrrrrrr
        D ??????????????????????????????????????????***************.rrrrrrrrrrrrrr

      ? question   * answer pause   r reply   h hint   s shared passage   . silence

      """
    expect run_command("map lake") == CommandResult { stdout: expected }
  })
}

test "map heads each cassette, and has one legend" with scenarios {
  with_tool(() => {
    write_file("long", "{perfect}cassette 35\n{announcements}{questions(1, 4)}")
    expected = """
      Cassette 1 of 2, questions 1 to 2

      Question 1, 0:00.000 to 0:10.000
        A ???????????????????????????????????????????***************rrrrrrrrrrrrrr
        B ???????????????????????????????????????????***************rrrrrrrrrrrrrr
        C ???????????????????????????????????????????***************rrrrrrrrrrrrrr
        D ???????????????????????????????????????????***************rrrrrrrrrrrrrr

      Question 2, 0:10.000 to 0:22.000
        A ????????????????????????????????????************rrrrrrrrrrrrssssssssssss
        B ????????????????????????????????????************rrrrrrrrrrrrssssssssssss
        C ????????????????????????????????????************rrrrrrrrrrrrssssssssssss
        D ????????????????????????????????????************rrrrrrrrrrrrssssssssssss

      Cassette 2 of 2, questions 3 to 4

      Introduction, 0:00.000 to 0:02.000
        A ssssssssssssssssssssssssssssssssssssssssssssssssssssssssssssssssssssssss
        B ssssssssssssssssssssssssssssssssssssssssssssssssssssssssssssssssssssssss
        C ssssssssssssssssssssssssssssssssssssssssssssssssssssssssssssssssssssssss
        D ssssssssssssssssssssssssssssssssssssssssssssssssssssssssssssssssssssssss

      Question 3, 0:02.000 to 0:12.000
        A ???????????????????????????????????????????***************rrrrrrrrrrrrrr
        B ???????????????????????????????????????????***************rrrrrrrrrrrrrr
        C ???????????????????????????????????????????***************rrrrrrrrrrrrrr
        D ???????????????????????????????????????????***************rrrrrrrrrrrrrr

      Question 4, 0:12.000 to 0:22.000
        A ???????????????????????????????????????????***************rrrrrrrrrrrrrr
        B ???????????????????????????????????????????***************rrrrrrrrrrrrrr
        C ???????????????????????????????????????????***************rrrrrrrrrrrrrr
        D ???????????????????????????????????????????***************rrrrrrrrrrrrrr

      ? question   * answer pause   r reply   h hint   s shared passage   . silence

      """
    expect run_command("map long") == CommandResult { stdout: expected }
  })
}

test "map starts every cassette where its leader ends" with scenarios {
  with_tool(() => {
    write_file("long", lesson_with_leaders)
    expected = """
      Cassette 1 of 2, question 1

      Introduction, 0:04.000 to 0:10.000
        A ssssssssssssssssssssssssssssssssssssssssssssssssssssssssssssssssssssssss
        B ssssssssssssssssssssssssssssssssssssssssssssssssssssssssssssssssssssssss
        C ssssssssssssssssssssssssssssssssssssssssssssssssssssssssssssssssssssssss
        D ssssssssssssssssssssssssssssssssssssssssssssssssssssssssssssssssssssssss

      Question 1, 0:10.000 to 0:24.305
        A ?????????????????????????*********************.rrrrrrrrrrsssssssssssssss
        B ?????????????????????????*********************.rrrrrsssssssssssssss.....
        C ?????????????????????????*********************.rrrrrrrrrrsssssssssssssss
        D ?????????????????????????*********************.rrrrrrrrrrsssssssssssssss

      Cassette 2 of 2, question 2

      Introduction, 0:04.000 to 0:06.000
        A ssssssssssssssssssssssssssssssssssssssssssssssssssssssssssssssssssssssss
        B ssssssssssssssssssssssssssssssssssssssssssssssssssssssssssssssssssssssss
        C ssssssssssssssssssssssssssssssssssssssssssssssssssssssssssssssssssssssss
        D ssssssssssssssssssssssssssssssssssssssssssssssssssssssssssssssssssssssss

      Question 2, 0:06.000 to 0:25.205
        A ????????????????????????????????????????????????????********.rrrr.......
        B ????????????????????????????????????????????????????********.rrrrrrrrrrr
        C ????????????????????????????????????????????????????********.rrrrrrrrrrr
        D ????????????????????????????????????????????????????********.rrrrrrrrrrr

      ? question   * answer pause   r reply   h hint   s shared passage   . silence

      """
    expect run_command("map long") == CommandResult { stdout: expected }
  })
}

// The frames that the command prints or saves.
import server/scenarios { CommandResult, run_command }
import ../main { fork_report, with_tool }

const fork_frames: Str = embed "../../test/fork.frames"

test "frames of the laying and the toppling come before the report" with scenarios {
  with_tool(() => {
    expect run_command("fork --size 48") == CommandResult { stdout: fork_frames + fork_report }
  })
}

test "a drawing that's read from a file may have comments, and just enough supply" with scenarios {
  with_tool(() => {
    drawn = """
      floor 2400 1200
      depot 150,150
      hopper 60
      supply 181   # just enough

      start stem 200,600 800,600
      branch upper from stem 1100,300 1900,300 *bang
      branch lower from stem 1100,1000 2000,1000
        2200,700 *bang
      """
    frames = """
      Laying, 0:00:45: 91 standing
      ##########################################
      #                                        #
      #  D                                     #
      #                  \\|||||||||||||        #
      #                \\\\                      #
      #             |\\\\\\                       #
      #   .............                    \\   #
      #                ..                 \\\\   #
      #                 ..             \\\\\\\\    #
      #                   .......||||||\\       #
      #                          @             #
      ##########################################

      Laying, 0:01:15: 181 standing
      ##########################################
      #                                        #
      #  D                                     #
      #                  \\|||||||||||||        #
      #                \\\\                      #
      #   @         |\\\\\\                       #
      #   |||||||||||//                    \\   #
      #                //                 \\\\   #
      #                 //             \\\\\\\\    #
      #                   |||||||||||||\\       #
      #                                        #
      ##########################################

      Toppling, 0.947 s: 108 standing
      ##########################################
      #                                        #
      #  D                                     #
      #                  \\|||||||||||||        #
      #                **                      #
      #             ____                       #
      #   _____________                    \\   #
      #                __                 \\\\   #
      #                 **             \\\\\\\\    #
      #                   |||||||||||||\\       #
      #                                        #
      ##########################################

      Toppling, 1.894 s: 0 standing
      ##########################################
      #                                        #
      #  D                                     #
      #                  ____________**        #
      #                __                      #
      #             ____                       #
      #   _____________                    *   #
      #                __                 **   #
      #                 __             ____    #
      #                   ______________       #
      #                                        #
      ##########################################


      """
    scenarios.write_file("show.txt", drawn)
    expect run_command("show.txt --size 40") == CommandResult { stdout: frames + fork_report }
  })
}

test "frames can be saved as pictures instead" with scenarios {
  with_tool(() => {
    expect run_command("fork --frames 1 --svg film") == CommandResult { stdout: fork_report }
    expect scenarios.read_file("film/frame-0001.svg") is some(svg) and svg.count("Z") == 181
    expect scenarios.read_file("film/frame-0002.svg") is some(last) and last.contains("Toppling")
    expect scenarios.read_file("film/frame-0003.svg") is none
    expect run_command("fork --svg fork").exit_code == 3
  })
}

test "a show in which nothing can be laid still has frames and a report" with scenarios {
  with_tool(() => {
    ended = run_command("--size 1", input: "floor 2000 200\ndepot 100,100\nstart a 500,100 900,100")
    expect ended.exit_code == 1 and ended.stdout.contains("Took 0 dominoes")
    expect ended.stdout.starts_with("Laying, 0:00:00: 0 standing\n###\n#D#\n###\n")
  })
}

test "the frames include the waits, and show a waiting domino as standing" with scenarios {
  with_tool(() => {
    drawn = """
      floor 2000 1000
      depot 100,100
      start a 500,500 900,500 wait 5000 1300,500
      """
    frames = run_command("--size 20", input: drawn).stdout
    expect frames.contains("Toppling, 2.887 s: 20 standing\n")
      and frames.contains("#     ____|||||      #")
  })
}

test "a run that goes down to the right has its dominoes drawn across it" with scenarios {
  with_tool(() => {
    drawn = """
      floor 4000 2000
      depot 100,100
      start a 500,500 1500,500 2500,1500 2500,1900
      """
    output = """
      Laying, 0:00:42: 134 standing
      ##########################################
      # D                                      #
      #                                        #
      #     @|||||||||/                        #
      #                //                      #
      #                  //                    #
      #                    //                  #
      #                      //                #
      #                       /=               #
      #                        ==              #
      #                         =              #
      ##########################################

      Toppling, 2.680 s: 0 standing
      ##########################################
      # D                                      #
      #                                        #
      #     ___________                        #
      #                __                      #
      #                  __                    #
      #                    __                  #
      #                      __                #
      #                       __               #
      #                        __              #
      #                         *              #
      ##########################################

      Laying order
        0:00:09  a  134 dominoes from 2500,1900 to 500,500

      Refill stops
        0:00:00  load 134  for a at 2500,1900

      Arrival times
        a at 2500,1900  2.680 s

      Took 134 dominoes from the supply, and laid 134.
      The cart drove 6 m in 0:00:43.
      134 fell in 2.771 s, with at most 5 in motion at once.

      """
    expect run_command("--frames 1 --size 40", input: drawn) == CommandResult { stdout: output }
  })
}

test "a run that goes up to the right has its dominoes drawn across it" with scenarios {
  with_tool(() => {
    drawn = """
      floor 4000 2000
      depot 100,100
      start a 500,1500 1500,500 2500,500
      start b 3700,700 2900,1500
      """
    output = """
      Laying, 0:00:55: 170 standing
      ##########################################
      # D                                      #
      #                                        #
      #              \\|||||||||||              #
      #            \\\\                      \\\\  #
      #          \\\\                      \\\\    #
      #        \\\\                      \\\\      #
      #      \\\\                      \\\\        #
      #    @\\                       \\          #
      #                                        #
      #                                        #
      ##########################################

      Toppling, 2.333 s: 0 standing
      ##########################################
      # D                                      #
      #                                        #
      #              __________**              #
      #            __                      __  #
      #          __                      __    #
      #        __                      __      #
      #      __                      __        #
      #     _                       _          #
      #                                        #
      #                                        #
      ##########################################

      Laying order
        0:00:10  b  55 dominoes from 3700,700 to 2900,1500
        0:00:26  a  115 dominoes from 2500,500 to 500,1500

      Refill stops
        0:00:00  load 170  for b at 3700,700

      Arrival times
        a at 2500,500   2.333 s
        b at 2900,1500  1.106 s

      Took 170 dominoes from the supply, and laid 170.
      The cart drove 10 m in 0:00:58.
      170 fell in 2.424 s, with at most 10 in motion at once.

      """
    expect run_command("--frames 1 --size 40", input: drawn) == CommandResult { stdout: output }
  })
}

#!/usr/bin/env python3
# Runs the program under "Restarting" in README.md, as an outside program.
import pathlib, random, shutil, subprocess, tempfile, unittest
from outside import Example, Program, package

example = Example("Restarting")

# The same program, but once it has restarted, it obeys and answers each line of its input.
restarted = "  var pairs = restart()\n"
driver = example.source[: example.source.index(restarted)] + restarted + """
  Console.print("ready")
  while io.read_stdin_line(100) is some(line) {
    match line.utf8_lossy().words().list() {
      ["enroll"] => Console.print("{enroll(edit pairs, "CARDY").number}")
      ["save"] => {
        save(pairs)
        Console.print("saved")
      }
      ["store", a, b, score] => {
        store(edit pairs, 7, number_in(a), number_in(b), u32(number_in(score)))
        Console.print("stored")
      }
      ["get", a, b] => {
        found = pairs.get(pairs.find(7, number_in(a)), pairs.find(7, number_in(b)))
        if found is some(score) { Console.print("{score}") } else { Console.print("none") }
      }
      ["retire", leaver] => {
        pairs.retire(pairs.find(7, number_in(leaver)))
        Console.print("retired")
      }
      ["missing"] => Console.print("{pairs.missing_count()}")
      ["list"] => Console.print(pairs.candidates().map(held => "{held.number}").join(" "))
      else => panic("that isn't an order")
    }
  }
}

fn number_in(word: Str) -> Size { word.to_int() else panic("that isn't a number") }
"""

project = Program(example.source, example.limits)
built = {"example": project.build("example")}
project.write("main.stet", driver)
built["driver"] = project.build("driver")


class Run(subprocess.Popen):
    def __init__(self, program, folder):
        pipe = subprocess.PIPE
        super().__init__(
            built[program], cwd=folder, stdin=pipe, stdout=pipe, stderr=pipe, text=True
        )

    def answer(self):
        return self.stdout.readline().strip() or self.stderr.read().strip()

    def ask(self, order):
        print(order, file=self.stdin, flush=True)
        return self.answer()

    def candidates(self):
        return [int(number) for number in self.ask("list").split()]

    def enroll_up_to(self, count):
        for _ in range(count - len(self.candidates())):
            self.ask("enroll")

    def outcome(self):
        output, errors = self.communicate(timeout=60)
        return self.returncode, output, errors

    def crash(self):
        self.kill()
        self.__exit__(None, None, None)


refused = (1, "", "error: another run is using this campaign\n")


class Restart(unittest.TestCase):
    def setUp(self):
        self.folder = pathlib.Path(tempfile.mkdtemp(dir=project.folder))

    def start(self, program):
        run = Run(program, self.folder)
        self.addCleanup(run.crash)
        return run

    def restart(self):
        run = self.start("driver")
        self.assertEqual(run.answer(), "ready")
        return run

    def save_and_restart(self, run):
        self.assertEqual(run.ask("save"), "saved")
        run.crash()
        return self.restart()

    def files(self):
        return [(self.folder / name).read_bytes() for name in ["campaign.save", "candidates.csv"]]

    def listed(self):
        return [int(line.split(b",")[0]) for line in self.files()[1].splitlines()]

    def add_to_list(self, line):
        with open(self.folder / "candidates.csv", "a") as file:
            print(line, file=file)

    def test_it_prints_what_its_comments_say(self):
        self.assertEqual(example.output, "3\ncandidate 2 has been retired\n2\n")
        self.assertEqual(self.start("example").outcome(), (0, example.output, ""))

    def test_a_second_run_is_refused_until_the_first_is_killed(self):
        first = self.restart()
        self.assertEqual((self.listed(), first.candidates()), ([0, 1, 2], [0, 1]))
        before = self.files()
        self.assertEqual(self.start("example").outcome(), refused)
        self.assertEqual(self.files(), before)

        self.assertEqual(first.ask("enroll"), "3")
        first.crash()
        self.assertEqual(self.restart().ask("enroll"), "4")

    def test_a_later_run_carries_on_with_the_campaign(self):
        for _ in range(2):
            self.assertEqual(self.start("example").outcome()[0], 0)
        self.assertEqual(self.listed(), [0, 1, 2, 3, 4])
        self.assertEqual(self.restart().candidates(), [0, 1])

    def test_it_skips_a_number_that_is_added_to_its_list_and_stops_at_a_bad_line(self):
        self.assertEqual(self.start("example").outcome()[0], 0)
        self.add_to_list("9,QVQLV")
        printed = "10\ncandidate 2 has been retired\n2\n"
        self.assertEqual(self.start("example").outcome(), (0, printed, ""))

        self.add_to_list("name,QVQLV")
        before = self.files()
        message = 'error: BadLine { line: "name,QVQLV" }\n'
        self.assertEqual(self.start("example").outcome(), (1, "", message))
        self.assertEqual(self.files(), before)

    def test_it_leaves_a_save_with_another_label_alone(self):
        self.restart().crash()
        shutil.copy(package / "tests/saves/small-v2.bin", self.folder / "campaign.save")
        before = self.files()
        message = "error: the save's records have another label, 3\n"
        self.assertEqual(self.start("example").outcome(), (1, "", message))
        self.assertEqual(self.files(), before)

    def test_it_loads_a_save_that_has_outgrown_its_first_room(self):
        run = self.restart()
        run.ask("store 0 1 88")
        for count, missing in [(101, 5049), (2000, 1_998_999)]:
            run.enroll_up_to(count)
            run = self.save_and_restart(run)
            self.assertEqual(len(run.candidates()), count)
            self.assertEqual((run.ask("get 0 1"), run.ask("missing")), ("88", str(missing)))

    def test_it_carries_on_from_whatever_it_has_saved(self):
        for seed in range(5):
            self.setUp()
            rng, run = random.Random(seed), self.restart()
            for _ in range(6):
                # Retirements leave gaps, which need room too.
                run.enroll_up_to(int(2 ** rng.uniform(1, 10)))
                everyone = run.candidates()
                for leaver in rng.sample(everyone, rng.randrange(len(everyone) - 1)):
                    run.ask(f"retire {leaver}")
                a, b = rng.sample(run.candidates(), 2)
                run.ask(f"store {a} {b} {rng.randrange(1 << 32)}")

                questions = ["list", "missing", f"get {a} {b}"]
                before = [run.ask(question) for question in questions]
                run = self.save_and_restart(run)
                self.assertEqual([run.ask(question) for question in questions], before)


unittest.main()

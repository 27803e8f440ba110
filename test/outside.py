# What the scripts share: a program outside this project that adds the package as a user would, and
# README.md's examples to put in it. This isn't a script itself.
import atexit, pathlib, re, shutil, subprocess, tempfile, textwrap

package = pathlib.Path(__file__).resolve().parent.parent


class Example:
    """The indented code under one of README.md's headings."""

    def __init__(self, heading):
        section = (package / "README.md").read_text().split(f"\n## {heading}\n")[1].split("\n#")[0]
        code = "".join(re.findall(r"^    (.*\n)", section, re.MULTILINE))
        if "fn main()" not in code:
            body = textwrap.indent(code, "  ")
            code = f"import lab/triangle {{ Triangle }}\n\nfn main() {{\n{body}}}\n"
        self.source = code

        # A comment at the end of a line says what that line prints.
        self.output = "".join(re.findall(r"\S  // (.*\n)", code))

        # What the text says to add to the program's limits.
        self.limits = [" ".join(limit.split()) for limit in re.findall(r"`(may [^`]*)`", section)]


class Program:
    """A new program in a folder of its own, which is removed when the script ends."""

    def __init__(self, source, limits=()):
        self.folder = pathlib.Path(tempfile.mkdtemp())
        atexit.register(shutil.rmtree, self.folder)
        self.stet("new", ".", "tool", "empty")
        with open(self.folder / "package.stet", "a") as settings:
            settings.writelines(f"  {limit}\n" for limit in limits)
        self.add_report = self.stet("add", package, "lab/triangle")
        self.write("main.stet", source)

    def write(self, name, source):
        (self.folder / "src" / name).write_text(source)

    def stet(self, *arguments):
        """Runs a command that has to pass, and returns all that it printed."""
        run = subprocess.run(["stet", *arguments], cwd=self.folder, capture_output=True, text=True)
        assert run.returncode == 0, run.stdout + run.stderr
        return run.stdout + run.stderr

    def build(self, name="main"):
        self.stet("build", "-o", f"tmp/{name}")
        return self.folder / "tmp" / name

    def check_output(self, expected):
        """Checks what the program prints when it's built, and again when it's released."""
        built = self.build()
        self.stet("accept")

        # A program with no claims of its own shouldn't have to prove the package's.
        report = self.stet("release")
        assert "claim" not in report, report

        for path in [built, self.folder / "out/main"]:
            output = subprocess.check_output([path], cwd=self.folder, text=True)
            assert output == expected, f"{path} printed:\n{output}"

#!/usr/bin/env python3
"""Checks that the built program gives the right answer in good time on large inputs:
- a site of 200 runs whose cleanups run every minute;
- a rescue plan and its list for that site, at a rate that saves only some of it;
- patterns for --ignore with 10,000 choices each;
- a study whose path is longer than Linux takes in one call;
- a link that moves every five minutes;
- 10,000 choices that are all written out, in a cleanup and then for --ignore.

An argument sets the number of files in each run."""
import os
import subprocess
import sys
import time

RUNS = 200
FILES = int(sys.argv[1]) if len(sys.argv) > 1 else 200  # in each run
START = 3_787_430_400  # 2090-01-07 00:00 UTC


def survey(*studies):
    began = time.monotonic()
    done = subprocess.run([os.environ["PROGRAM"], "--now", "2090-01-07", "rules", *studies],
                          capture_output=True, text=True, env={"TZ": "UTC"}, timeout=120)
    print(f"{time.monotonic() - began:.1f} s")
    return done


with open("rules", "w") as rules:
    rules.write('run gfs/%s at @hourly\n'
                f'clean gfs/* at "* * * * *" keep {RUNS}\n'
                'clean gfs/**/*.nc at "* * * * *" age 200y\n')

for run in range(RUNS):
    os.makedirs(f"gfs/{run}")
    for number in range(FILES):
        with open(f"gfs/{run}/{number}.nc", "wb") as file:
            file.truncate(1000)
    os.utime(f"gfs/{run}", (START - RUNS + run,) * 2)
    os.makedirs(f"cases/{run}")
    os.symlink(f"../../gfs/{run}", f"cases/{run}/data")

done = survey(*(f"cases/{run}" for run in range(RUNS)))
assert done.returncode == 1, done
assert f"In all, preserve {RUNS * FILES * 1000:,} bytes" in done.stdout
for run in range(RUNS):
    when = time.strftime("%F %R", time.gmtime(START + (run + 1) * 3600))
    assert f"{when} line 2 removes gfs/{run} (via cases/{run}/data)" in done.stdout

# One run goes each hour, and this rate copies one in 10,000 seconds.
done = survey(*(f"cases/{run}" for run in reversed(range(RUNS))), "--files", f"--rate={FILES / 10}")
saved = range(RUNS - RUNS * 3600 // 10_000, RUNS)
assert done.stderr.count("\n  save ") == len(saved), done.stderr
names = sorted([""] + [f"/{number}.nc" for number in range(FILES)])
assert done.stdout == "".join(f"gfs/{run}{name}\0" for run in saved for name in names)

# Two of these have as many choices as they may. Only 0.nc to 9.nc are left.
digit = "{0,1,2,3,4,5,6,7,8,9}"
done = survey("cases", "--ignore", "{,a,b,c,d,e,f,g,h,i}" * 2 + digit * 2 + ".nc",
              "--ignore", digit * 4 + ".idx", "--ignore", "???*.nc")
assert f"in {RUNS * 10:,} files\n" in done.stdout.split("In all")[1], done

# This link's path is longer than any that Linux takes in one call.
top = os.getcwd()
for name in ["deep"] + ["d" * 200] * 30:
    os.mkdir(name)
    os.chdir(name)
os.symlink(f"{top}/gfs/0", "data")
os.chdir(top)
done = survey("deep")
subprocess.run(["rm", "-r", "deep"], check=True)
assert done.returncode == 1 and "2090-01-07 01:00 line 2 removes gfs/0 " in done.stdout, done

# A link that moves every five minutes mustn't have the whole site matched again each time.
os.symlink("0", "gfs/latest")
with open("rules", "w") as rules:
    rules.write('run gfs/%-M at "*/5 * * * *" latest gfs/latest\n'
                'clean gfs/*/*.nc at "* * * * *" age 200y\n'
                'clean gfs/latest/* at "5 0 18 2 *" keep 0\n')
done = survey("cases/5")
assert "2090-02-18 00:05 line 3 removes gfs/5/0.nc" in done.stdout, done

# As many choices as there may be, all written out.
hours = "{" + ",".join(map(str, range(10, 10_010))) + "}.nc"
with open("rules", "w") as rules:
    rules.write(f"clean gfs/?/{hours} at @daily keep 0\n")
done = survey("cases/5")
assert f"In all, preserve {(FILES - 10) * 1000:,} bytes" in done.stdout, done.stderr
assert survey("cases/5", "--ignore", hours).stdout.endswith("preserve 0 bytes in 0 files\n")

"""Compares the built library with Python's decimal module, which shares no code or author with it.

Usage: reference.py DRIVER [COUNT [SEED]]
"""
import decimal
import random
import subprocess
import sys
from collections import namedtuple
from decimal import Decimal

Field = namedtuple("Field", "offset digits scale is_unsigned")
Job = namedtuple("Job", "operation rule left right destination record")

# These two are in the order of their constants in packed.h, which count from 1.
OPERATIONS = ["add", "multiply", "divide", "rescale"]
RULES = ["UP", "DOWN", "CEILING", "FLOOR", "HALF_UP", "HALF_DOWN", "HALF_EVEN"]


def span(field):
    return slice(field.offset, field.offset + field.digits // 2 + 1)


def pack(field, digits, sign):
    return bytes.fromhex((digits + sign).zfill(field.digits // 2 * 2 + 2))


def value(field, record):
    text = record[span(field)].hex()
    return Decimal(f"{'-' if text[-1] in 'bd' else ''}{text[:-1]}E{-field.scale}")


def expected_line(job):
    record, field = bytearray(job.record), job.destination
    left, right = value(job.left, record), value(job.right, record)
    if job.operation == "divide" and right == 0:
        return f"{record.hex()} division by zero"

    # With spare digits, ROUND_05UP leaves an answer that rounds just as the exact one would.
    context = decimal.Context(field.digits + 3, decimal.ROUND_05UP, decimal.MIN_EMIN, decimal.MAX_EMAX)
    answer = context.plus(left) if job.operation == "rescale" else getattr(context, job.operation)(left, right)
    units = context.scaleb(answer, field.scale).to_integral_value("ROUND_" + job.rule, context)
    if units.copy_abs() >= Decimal(f"1E{field.digits}"):
        return f"{record.hex()} the result has too many digits for its field"
    if units < 0 and field.is_unsigned:
        return f"{record.hex()} the result is negative, and its field is unsigned"

    digits = f"{units.copy_abs():f}" if units else "0"
    record[span(field)] = pack(field, digits, "f" if field.is_unsigned else "d" if units < 0 else "c")
    return record.hex()


def any_field(offset, longest):
    digits = random.choice([longest, random.randint(1, longest)])
    scale = random.choice([0, 2, 2, random.randint(0, digits), random.randint(-digits, 2 * digits)])
    if random.random() < 0.02:
        scale = random.choice([-2**31, 2**31 - 1]) // random.choice([1, 2])
    return Field(offset, digits, scale, int(random.random() < 0.1))


def any_number(field):
    size = random.choice([field.digits, random.randint(1, field.digits), random.randint(1, min(field.digits, 3))])
    digits = ""
    while len(digits) < size:
        run = random.randint(1, size)
        digits += random.choice(["9" * run, "5" + "0" * run, "2" + "0" * run, str(random.getrandbits(60))])
    digits = "0" if random.random() < 0.02 else digits[:size]
    return pack(field, digits, random.choice("acef" if field.is_unsigned else "abcdef"))


def any_job(longest):
    # A field that ends in a batch's first 15 bytes never takes the library's shortcut.
    left = any_field(random.choice([1, 15]), longest)
    right = any_field(span(left).stop, longest)
    destination = any_field(random.choice([left.offset, span(right).stop]), random.choice([1, 2]) * longest)
    record = b"\x99" * left.offset + any_number(left) + any_number(right) + b"\xee" * (destination.digits // 2 + 2)
    return Job(random.choice(OPERATIONS), random.choice(RULES), left, right, destination, record)


def job_line(job):
    numbers = [1 + OPERATIONS.index(job.operation), 1 + RULES.index(job.rule), *job.left, *job.right, *job.destination]
    return f"{' '.join(map(str, numbers))} {len(job.record)} {job.record.hex()}\n"


def main(driver, count=100_000, seed=1):
    random.seed(int(seed))
    jobs = [any_job(random.choice([2, 7, 15, 16, 18, 19, 31, 32, 38, 63, 200])) for _ in range(int(count))]
    jobs += [any_job(20_000) for _ in range(40)]
    output = subprocess.run([driver], input="".join(map(job_line, jobs)), stdout=subprocess.PIPE, text=True, check=True)
    for job, line in zip(jobs, output.stdout.splitlines(), strict=True):
        if line != expected_line(job):
            sys.exit(f"{job}\nexpected {expected_line(job)}\n but got {line}")

    written = sum(" " not in line for line in output.stdout.splitlines())
    print(f"{len(jobs)} jobs agree, and {written} of them wrote a result")


main(*sys.argv[1:])

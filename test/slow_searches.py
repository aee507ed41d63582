#!/usr/bin/env python3
"""Runs each kind of search on the text that's slowest for it. Postgres can't be stopped in the middle
of a row, so a search of one mutant has to be quick, or else be refused."""
import itertools, time
from desk import Team, mutant, running, send, sign_up

OPERATORS = ["=", "<", "contains", "starts_with", "like"]
ENDINGS = ["", ".csv", ".csv?engine=memory"]
MAX_FILTER, MAX_SECONDS = 4000, 10


def near_miss(size):
    """A pattern that all but matches at each place in a run of a's."""
    return "%" + "a" * (size - 2) + "b"


def slow_file(size, pattern_size):
    return {"path": "a.c", "source": "x", "mutants": [mutant(1, "a" * size, near_miss(pattern_size))]}


def filters():
    """Each comparison, both alone and as many times as there's room for."""
    operands = ["original", "replacement", f"'{near_miss(3900)}'", f"'{near_miss(100)}'"]
    for left, operator, right in itertools.product(operands[:3], OPERATORS, operands):
        term = f"{left} {operator} {right}"
        if len(term) <= MAX_FILTER:
            for joint, each in [(" or ", term), (" and ", "not " + term)]:
                yield joint.join([each] * (MAX_FILTER // len(each + joint)))
            yield term


with running():
    ann = sign_up("ann")
    team = Team(ann)

    def status_of(condition, run):
        results = team.save_query(condition)
        statuses = set()
        for ending in ENDINGS:
            began = time.monotonic()
            path = f"{results}{ending}{'&' if '?' in ending else '?'}run={run}"
            statuses.add(send("GET", path, ann)[0])
            assert time.monotonic() - began < MAX_SECONDS, (condition[:60], ending, "took too long")
        assert len(statuses) == 1, (condition[:60], statuses)
        return statuses.pop()

    short, long = team.upload([slow_file(200, 100)])["id"], team.upload([slow_file(4 << 20, 4000)])["id"]
    for condition in dict.fromkeys(filters()):
        assert status_of(condition, short) == 200, condition[:60]
        assert status_of(condition, long) in (200, 422), condition[:60]

    # Everyday searches work even where a mutant replaces all of the largest source.
    for condition in ["original contains 'log.debug(' or original like '%assert%(%)%'", "original = replacement"]:
        assert status_of(condition, long) == 200, condition

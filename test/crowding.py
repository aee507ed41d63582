#!/usr/bin/env python3
"""All teams share the database's connections, so one caller's slow requests mustn't take them all."""
import time
from concurrent.futures import ThreadPoolExecutor, as_completed
from desk import Team, database, file_of, running, send, sign_up, upload_of

CROWD = 24  # The program has 16 connections.
MAX_RUNNING, MAX_OPEN = 4, 100
WAITING = "select count(*) from pg_locks where not granted and relation = 'mutant'::regclass"

with running(), ThreadPoolExecutor(MAX_OPEN + 1) as threads, database() as sql:
    ann, bo = sign_up("ann"), sign_up("bo")
    quiet, busy = Team(ann), Team(bo)
    busy.upload([file_of("a.c")])
    results = busy.save_query("")

    def crowd(method, path, token, body=None, seconds=1):
        """Returns the statuses of many requests that are held up. Meanwhile another team has to be served."""
        sql("begin; lock table mutant")
        replies = [threads.submit(send, method, path, token, body) for _ in range(CROWD)]
        time.sleep(seconds)
        threads.submit(quiet.save_query, "").result(timeout=10)
        assert int(sql(WAITING)) <= MAX_RUNNING
        sql("commit")
        return [reply.result()[0] for reply in replies]

    assert crowd("GET", results, bo) == [200] * CROWD
    assert crowd("GET", results + ".csv", bo) == [200] * CROWD
    assert crowd("GET", busy.path + "/runs/1/mutants", bo) == [200] * CROWD
    assert crowd("PUT", busy.path + "/mutants/1/verdict", bo, {"verdict": "ignored"}) == [200] * CROWD

    # Past the limit on open requests, a caller is told to come back.
    sql("begin; lock table mutant")
    replies = [threads.submit(send, "GET", results, bo) for _ in range(MAX_OPEN + 1)]
    assert next(as_completed(replies, timeout=20)).result()[0] == 429
    sql("commit")
    assert sorted(reply.result()[0] for reply in replies) == [200] * MAX_OPEN + [429]

    # Builds that finish together share a key, and each of them has to get its run stored, even after
    # waiting longer than the library's usual 30 seconds.
    assert crowd("POST", busy.path + "/runs", busy.add_key(), upload_of([file_of("a.c")]), seconds=32) == [201] * CROWD
    assert sorted(crowd("DELETE", busy.path + "/runs/1", bo)) == [204] + [404] * (CROWD - 1)

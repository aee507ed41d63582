"""What the scripts share: a client, and the built program to call with it."""
import contextlib, json, os, subprocess, time, urllib.error, urllib.request

URL = os.environ["URL"]
PASSWORD = "a long password"
MAX_BYTES, MAX_MUTANTS, MAX_RUNS, MAX_SOURCE = 32 << 20, 100_000, 10_000, 4 << 20
ROWS_READ = """select sum(seq_tup_read + coalesce(idx_tup_fetch, 0)) from pg_stat_user_tables"""
CONNECTIONS = """select count(*) from pg_stat_activity
  where datname = current_database() and backend_type = 'client backend' and pid <> pg_backend_pid()"""


def send(method, path, token="", body=None):
    """Returns the reply's status and its content."""
    request = urllib.request.Request(URL + path, method=method)
    if token:
        request.add_header("authorization", "Bearer " + token)
    if body is not None:
        request.data = json.dumps(body, separators=(",", ":")).encode()
        request.add_header("content-type", "application/json")

    began = time.monotonic()
    try:
        reply = urllib.request.urlopen(request, timeout=150)
    except urllib.error.HTTPError as refusal:
        reply = refusal
    content = reply.read()
    print(f"{time.monotonic() - began:5.2f}s {method} {path[-40:]}: "
          f"{len(request.data or b'')} bytes in, {len(content)} out", flush=True)
    return reply.status, json.loads(content) if "json" in reply.headers.get("content-type", "") else content


def call(method, path, token="", body=None, status=200):
    found, content = send(method, path, token, body)
    assert found == status, (found, str(content)[:300])
    return content


def mutant(line, original="<", replacement="<="):
    return {"line": line, "operator": "boundary", "original": original, "replacement": replacement, "outcome": "survived"}


def file_of(path, old_path=None, count=1, code="<"):
    """Returns a file with that many different mutants, one on each line."""
    source = "\n".join(f"a < {n}" for n in range(count))
    file = {"path": path, "source": source, "mutants": [mutant(n + 1, code) for n in range(count)]}
    return {**file, "old_path": old_path} if old_path else file


def upload_of(files, **fields):
    return {"commit": "c0ffee", "files": files, **fields}


def sign_up(name):
    """Returns a session's token."""
    return call("POST", "/accounts", body={"name": name, "password": PASSWORD})["token"]


class Team:
    """A new team, whose owner has that token. Its routes begin with its `path`."""

    def __init__(self, token):
        self.token = token
        self.id = call("POST", "/teams", token, {"name": "Compiler"}, 201)["id"]
        self.path = "/teams/" + self.id

    def add_key(self):
        return call("POST", self.path + "/keys", self.token, {"label": "CI", "password": PASSWORD}, 201)["key"]

    def upload(self, files, status=201, key=None, **fields):
        return call("POST", self.path + "/runs", key or self.token, upload_of(files, **fields), status)

    def delete_run(self, run, status=204):
        return call("DELETE", f"{self.path}/runs/{run}", self.token, status=status)

    def mutants(self, run):
        """Returns the run's first thousand."""
        return call("GET", f"{self.path}/runs/{run}/mutants?limit=1000", self.token)["items"]

    def mark(self, mutant_id, verdict, **fields):
        call("PUT", f"{self.path}/mutants/{mutant_id}/verdict", self.token, {"verdict": verdict, **fields})

    def save_query(self, condition, **fields):
        """Returns the path of its results."""
        saved = call("POST", self.path + "/queries", self.token, {"name": "q", "filter": condition, **fields}, 201)
        return f"{self.path}/queries/{saved['id']}/results"

    def search(self, condition, branch):
        """Returns a page that has the first result, and their total."""
        return call("GET", f"{self.save_query(condition)}?limit=1&branch={branch}", self.token)


@contextlib.contextmanager
def database():
    """Gives a function that runs a statement and returns its output, all in one session."""
    command = ["psql", "-XAtq", "-v", "ON_ERROR_STOP=1", os.environ["DATABASE_URL"]]
    with subprocess.Popen(command, stdin=subprocess.PIPE, stdout=subprocess.PIPE, text=True) as psql:
        def run(statement):
            print(statement + ";\n\\echo .", file=psql.stdin, flush=True)
            output = ""
            while (line := psql.stdout.readline()) != ".\n":
                assert line, "psql has stopped"
                output += line
            return output.strip()

        yield run


def sql(statement):
    """A connection reports what it has read as it ends, so each statement has its own."""
    with database() as run:
        return run(statement)


def rows_read():
    """Returns how many rows the database has ever read. The program has to have stopped."""
    while sql(CONNECTIONS) != "0":
        time.sleep(0.05)
    return int(sql(ROWS_READ))


@contextlib.contextmanager
def running():
    server = subprocess.Popen([os.environ["PROGRAM"]])
    try:
        for attempt in range(300):
            try:
                call("GET", "/healthz")
                break
            except (urllib.error.URLError, AssertionError):
                time.sleep(0.1)
        yield
    finally:
        server.terminate()
        server.wait()

"""What the scripts share: a client, and the built program to call with it."""
import contextlib, json, os, subprocess, time, urllib.error, urllib.request

URL = os.environ["URL"]
PASSWORD = "a long password"
ROWS_READ = """select sum(seq_tup_read + coalesce(idx_tup_fetch, 0)) from pg_stat_user_tables"""
CONNECTIONS = """select count(*) from pg_stat_activity
  where datname = current_database() and backend_type = 'client backend' and pid <> pg_backend_pid()"""


def send(method, path, token="", body=None):
    """Returns the reply's status and its content."""
    request = urllib.request.Request(URL + path, method=method)
    if token:
        request.add_header("authorization", "Bearer " + token)
    if body is not None:
        request.data = json.dumps(body, separators=(",", ":")).encode()
        request.add_header("content-type", "application/json")

    began = time.monotonic()
    try:
        reply = urllib.request.urlopen(request, timeout=150)
    except urllib.error.HTTPError as refusal:
        reply = refusal
    content = reply.read()
    print(f"{time.monotonic() - began:5.2f}s {method} {path[-40:]}: "
          f"{len(request.data or b'')} bytes in, {len(content)} out", flush=True)
    return reply.status, json.loads(content) if "json" in reply.headers.get("content-type", "") else content


def call(method, path, token="", body=None, status=200):
    found, content = send(method, path, token, body)
    assert found == status, (found, str(content)[:300])
    return content


def mutant(line, original="<", replacement="<="):
    return {"line": line, "operator": "boundary", "original": original, "replacement": replacement, "outcome": "survived"}


def sign_up(name):
    """Returns a session's token."""
    return call("POST", "/accounts", body={"name": name, "password": PASSWORD})["token"]


def start_team(token):
    """Returns the path that the team's routes begin with."""
    return "/teams/" + call("POST", "/teams", token, {"name": "Compiler"}, 201)["id"]


@contextlib.contextmanager
def database():
    """Gives a function that runs a statement and returns its output, all in one session."""
    command = ["psql", "-XAtq", "-v", "ON_ERROR_STOP=1", os.environ["DATABASE_URL"]]
    with subprocess.Popen(command, stdin=subprocess.PIPE, stdout=subprocess.PIPE, text=True) as psql:
        def run(statement):
            print(statement + ";\n\\echo .", file=psql.stdin, flush=True)
            output = ""
            while (line := psql.stdout.readline()) != ".\n":
                assert line, "psql has stopped"
                output += line
            return output.strip()

        yield run


def sql(statement):
    """A connection reports what it has read as it ends, so each statement has its own."""
    with database() as run:
        return run(statement)


def rows_read():
    """Returns how many rows the database has ever read. The program has to have stopped."""
    while sql(CONNECTIONS) != "0":
        time.sleep(0.05)
    return int(sql(ROWS_READ))


@contextlib.contextmanager
def running():
    server = subprocess.Popen([os.environ["PROGRAM"]])
    try:
        for attempt in range(300):
            try:
                call("GET", "/healthz")
                break
            except (urllib.error.URLError, AssertionError):
                time.sleep(0.1)
        yield
    finally:
        server.terminate()
        server.wait()

"""What the scripts share. They need PROGRAM, PORT and an empty database in DATABASE_URL."""
import contextlib, json, os, shutil, subprocess, sys, time, urllib.error, urllib.request

TOKEN = "a-token-for-this-script-only"
URL = "http://127.0.0.1:" + os.environ["PORT"]


def run_sql(script):
    psql = ["psql", "-q", "-v", "ON_ERROR_STOP=1", os.environ["DATABASE_URL"]]
    subprocess.run(psql, input=script, text=True, check=True, stdout=subprocess.DEVNULL)


def call(path, body=None, method=None):
    data = None if body is None else json.dumps(body).encode()
    headers = {"Authorization": "Bearer " + TOKEN, "Content-Type": "application/json"}
    request = urllib.request.Request(URL + path, data, headers, method=method)
    with urllib.request.urlopen(request, timeout=120) as r:
        return json.load(r)


def timed(path, body=None):
    began = time.monotonic()
    reply = call(path, body)
    print(f"{time.monotonic() - began:6.2f} s  {path}", flush=True)
    return reply


def wait_until_up():
    for _ in range(600):
        try:
            return call("/workshop")
        except urllib.error.URLError:
            time.sleep(0.1)
    sys.exit("the server didn't start")


@contextlib.contextmanager
def running_server():
    if not shutil.which("psql"):
        with open(os.environ["SKIP_FILE"], "w") as reason:
            reason.write("psql is needed to load the fleet")
        sys.exit(0)

    with open("server.log", "w") as log:
        server = subprocess.Popen([os.environ["PROGRAM"]], env={**os.environ, "ADMIN_TOKEN": TOKEN}, stderr=log)
    try:
        wait_until_up()
        yield
    except urllib.error.HTTPError as refusal:
        sys.exit(f"{refusal.url}: {refusal.code} {refusal.read().decode()}")
    finally:
        server.terminate()
        server.wait()

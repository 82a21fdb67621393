# Runs the built server for a script, and calls it as the editor.
import contextlib, http.client, json, os, socket, subprocess, time, uuid

port = int(os.environ["PORT"])
cookie = ""

def call(export, status=200, **arguments):
    global cookie
    connection = http.client.HTTPConnection("127.0.0.1", port, timeout=30)
    headers = {
        "content-type": "application/json",
        "origin": f"http://127.0.0.1:{port}",
        "idempotency-key": str(uuid.uuid4()),
        "cookie": cookie,
    }
    connection.request("POST", f"/_calls/{export}", json.dumps(arguments), headers)
    reply = connection.getresponse()
    body = reply.read()
    assert reply.status == status, (export, reply.status, body[:200])
    cookie = reply.getheader("set-cookie", cookie).split(";")[0]
    return json.loads(body)

# The session lasts across a restart on the same data.
def sign_in():
    call("account/sign_in", email="editor@example.com", password="a-long-password")

# `under` is a command to run the server with.
@contextlib.contextmanager
def running(data, under=()):
    settings = {"DATA": data, "ADMIN_EMAIL": "editor@example.com", "ADMIN_PASSWORD": "a-long-password"}
    command = [*under, os.environ["PROGRAM"]]
    quiet = {"stdout": subprocess.DEVNULL, "stderr": subprocess.DEVNULL}
    server = subprocess.Popen(command, env=os.environ | settings, **quiet)
    try:
        wait_until_listening(server)
        yield
    finally:
        server.terminate()
        server.wait()

def wait_until_listening(server):
    deadline = time.monotonic() + 120
    while server.poll() is None and time.monotonic() < deadline:
        try:
            return socket.create_connection(("127.0.0.1", port)).close()
        except ConnectionError:
            time.sleep(0.1)
    raise SystemExit("the server didn't start")

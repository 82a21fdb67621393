# Runs the built server for a script, and calls it as the editor.
import contextlib, http.client, json, os, subprocess, time, uuid

port = int(os.environ["PORT"])
cookie = ""

def call(export, status=200, **arguments):
    global cookie
    connection = http.client.HTTPConnection("127.0.0.1", port, timeout=30)
    headers = {
        "content-type": "application/json",
        "origin": f"http://127.0.0.1:{port}",
        "idempotency-key": str(uuid.uuid4()),
        "cookie": cookie,
    }
    connection.request("POST", f"/_calls/{export}", json.dumps(arguments), headers)
    reply = connection.getresponse()
    body = reply.read()
    assert reply.status == status, (export, reply.status, body[:200])
    cookie = reply.getheader("set-cookie", cookie).split(";")[0]
    return json.loads(body)

def sign_in():
    for _ in range(300):
        try:
            return call("account/sign_in", email="editor@example.com", password="a-long-password")
        except ConnectionError:
            time.sleep(0.1)
    raise SystemExit("the server didn't start")

@contextlib.contextmanager
def running(data):
    settings = {"DATA": data, "ADMIN_EMAIL": "editor@example.com", "ADMIN_PASSWORD": "a-long-password"}
    server = subprocess.Popen([os.environ["PROGRAM"]], env=os.environ | settings, stderr=subprocess.DEVNULL)
    try:
        yield
    finally:
        server.terminate()
        server.wait()

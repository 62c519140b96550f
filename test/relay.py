"""A small SMTP relay on this machine, which insists on STARTTLS and a login."""
import base64
import socketserver
import ssl
import subprocess
import threading


class Relay(socketserver.ThreadingTCPServer):
    """`answer` gives the reply to each recipient, and `confirm` to their whole mail, or None to
    take it and hang up. A client has to trust ca.pem."""

    allow_reuse_address = True
    daemon_threads = True
    request_queue_size = 64

    def __init__(self, port, user, password, answer, confirm):
        super().__init__(("127.0.0.1", port), Conversation)
        self.login = f"\0{user}\0{password}".encode()
        self.answer = answer
        self.confirm = confirm
        self.delivered = []
        make_certificate("ca")
        make_certificate(
            "localhost", "-CA", "ca.pem", "-CAkey", "ca.key",
            "-addext", "subjectAltName=DNS:localhost", "-addext", "basicConstraints=CA:FALSE",
        )
        self.tls = ssl.SSLContext(ssl.PROTOCOL_TLS_SERVER)
        self.tls.load_cert_chain("localhost.pem", "localhost.key")
        threading.Thread(target=self.serve_forever, daemon=True).start()


def make_certificate(name, *options):
    command = f"openssl req -x509 -newkey rsa:2048 -nodes -subj /CN={name}".split()
    files = ["-keyout", f"{name}.key", "-out", f"{name}.pem"]
    subprocess.run([*command, *files, *options], check=True, capture_output=True)


class Conversation(socketserver.StreamRequestHandler):
    def say(self, reply):
        self.request.sendall(reply.encode() + b"\r\n")

    def handle(self):
        is_secure = is_signed_in = False
        recipient = None
        self.say("220 ready")
        while words := self.rfile.readline().decode().split():
            command = words[0]
            if command == "EHLO":
                self.say("250-relay\r\n250 " + ("AUTH PLAIN" if is_secure else "STARTTLS"))
            elif command == "STARTTLS":
                self.say("220 go ahead")
                self.request = self.server.tls.wrap_socket(self.request, server_side=True)
                self.rfile = self.request.makefile("rb")
                is_secure = True
            elif command == "AUTH":
                is_signed_in = is_secure and base64.b64decode(words[2]) == self.server.login
                self.say("235 welcome" if is_signed_in else "535 wrong login")
            elif command == "QUIT":
                return
            elif not is_signed_in:
                self.say("530 sign in first")
            elif command == "RCPT":
                recipient = words[1].removeprefix("TO:").strip("<>")
                self.say(self.server.answer(recipient))
            elif command == "DATA":
                self.say("354 go ahead")
                if b".\r\n" in self.rfile:  # This reads as far as the line that ends the mail.
                    reply = self.server.confirm(recipient)
                    if reply is None or reply.startswith("250"):
                        self.server.delivered.append(recipient)
                    if reply is None:
                        return
                    self.say(reply)
            else:
                self.say("250 ok")

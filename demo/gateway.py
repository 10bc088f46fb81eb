"""A pretend gateway for a farm file: python3 demo/gateway.py FARM PORT

Type `leak ALARM` or `clear ALARM` while it runs. It stops at the end of its input.
"""
import json
import socket
import sys
import threading
import time


class Gateway:
    def __init__(self, farm, port):
        self.flows = {zone["name"]: zone["flow"] for zone in farm["zones"]}
        self.alarms = {name: "clear" for zone in farm["zones"] for name in zone["alarms"]}
        self.turns = dict.fromkeys(self.flows, 0)
        self.totals = dict.fromkeys(self.flows, 0.0)  # up to each valve's last closing
        self.opened_at = {}
        self.flow = self.peak_flow = 0
        self.listener = socket.create_server(("127.0.0.1", port))
        threading.Thread(target=self.serve, daemon=True).start()

    def total(self, zone):
        now = time.monotonic()
        return self.totals[zone] + (now - self.opened_at.get(zone, now)) * self.flows[zone] / 60

    def valve_report(self, zone):
        return f"{'opened' if zone in self.opened_at else 'closed'} {zone} {self.turns[zone]}"

    def answer(self, line):
        if line == "poll":
            return (
                [self.valve_report(zone) for zone in self.flows]
                + [f"meter {zone} {int(self.total(zone))}" for zone in self.flows]
                + [f"{state} {name}" for name, state in self.alarms.items()]
                + ["polled"]
            )

        verb, zone, turn = line.split()
        if int(turn) > self.turns[zone] or (verb == "close" and int(turn) == self.turns[zone]):
            self.turns[zone] = int(turn)
            if zone in self.opened_at:
                self.totals[zone] = self.total(zone)
                del self.opened_at[zone]
                self.flow -= self.flows[zone]
            if verb == "open":
                self.opened_at[zone] = time.monotonic()
                self.flow += self.flows[zone]
                self.peak_flow = max(self.peak_flow, self.flow)
        return [self.valve_report(zone)]

    def serve(self):
        while True:
            connection, _ = self.listener.accept()
            try:
                with connection, connection.makefile() as lines:
                    for line in lines:
                        replies = self.answer(line.strip())
                        connection.sendall("".join(f"{reply}\n" for reply in replies).encode())
            except ConnectionError:
                pass  # The worker went away, and the next one is served.


if __name__ == "__main__":
    with open(sys.argv[1]) as file:
        gateway = Gateway(json.load(file), int(sys.argv[2]))
    for line in sys.stdin:
        match line.split():
            case ["leak" | "clear" as state, name] if name in gateway.alarms:
                gateway.alarms[name] = state
            case _:
                print("type leak or clear, and one of:", *gateway.alarms)

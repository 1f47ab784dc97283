"""A sender that shares no code with the program, for the scripts beside it."""
import hashlib
import struct


def table_of(size, ids):
    cells = [[0] * 7 for _ in range(size)]
    for entry in set(ids):
        digest = hashlib.sha256(entry.encode()).digest()
        value = struct.unpack(">7Q", (1).to_bytes(8, "big") + entry.encode().ljust(40, b"\0") + digest[16:24])
        for quarter, hashed in enumerate(struct.unpack(">4I", digest[:16])):
            place = quarter * (size // 4) + hashed % (size // 4)
            cells[place] = [(a + b) % 2**64 for a, b in zip(cells[place], value)]
    return b"".join(struct.pack(">7Q", *cell) for cell in cells)


def table_request(system, hour, table):
    return f"TABLE {system} {hour} {len(table) // 56}\n".encode() + table


def hash_total(ids):
    total = sum(int.from_bytes(hashlib.sha256(entry.encode()).digest()[16:24], "big") for entry in set(ids))
    return f"{total % 2**64:016x}"

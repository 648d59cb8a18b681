"""Reads a notebook just as FORMAT.md says, with nothing from the program."""
from hashlib import sha256

ALPHABET = "0123456789ACDEFGHJKMNPQRTVWXY"


def number(symbols):
    value = 0
    while (symbol := next(symbols)) >= 16:
        value = 13 * value + symbol - 15
    return 16 * value + symbol


def name(symbols):
    spelled = bytearray()
    while (symbol := next(symbols)) != 28:
        if symbol == 27:
            spelled.append((number(symbols) + 48) % 256)
        else:
            spelled += b"abcdefghijklmnopqrstuvwxyz "[symbol:symbol + 1]
    return spelled.decode()


def checked_content(line, expected_number, chain):
    label, groups = line.split(": ")
    assert int(label) == expected_number, line
    symbols = [ALPHABET.index(character) for character in groups.replace(" ", "")]
    content, check = symbols[:-4], symbols[-4:]
    salt = sha256(chain + f"line {label} of size {len(content)}".encode()).digest()
    for row in range(4):
        total = sum(symbol * pow(20 + row - at, -1, 29) for at, symbol in enumerate(content))
        assert check[row] == (salt[row] + total) % 29, line
    return content


def apply_entry(body, stock):
    symbols = iter(body)
    number(symbols)  # the date
    for _ in range(number(symbols)):
        stock[name(symbols)] = 0

    names, position = list(stock), 0
    while symbols.__length_hint__():
        unchanged, is_minus = divmod(number(symbols), 2)
        position += unchanged
        stock[names[position]] += -number(symbols) if is_minus else number(symbols)
        position += 1


def read_stock(notebook):
    stock, chain, content = {}, bytes(32), []
    for line_number, line in enumerate(notebook, 1):
        content += checked_content(line, line_number, chain)
        symbols = iter(content)
        size = number(symbols)
        start = len(content) - symbols.__length_hint__()
        sealed, seal = content[:start + size], content[start + size:]
        if len(seal) < 4:
            continue

        apply_entry(sealed[start:], stock)
        listing = "".join(f"\n{quantity} {item}" for item, quantity in stock.items())
        chain = sha256(chain + bytes(sealed) + listing.encode()).digest()
        assert len(seal) <= 7 and seal == [byte % 29 for byte in chain[:len(seal)]], line
        content = []

    assert not content
    return stock


def spare_lines(notebook, first, step):
    """Makes the set for the lines from `first` to the notebook's end."""
    made = []
    for start in range(first, min(first + step, len(notebook) + 1)):
        covered = range(start, len(notebook) + 1, step)
        rows = [notebook[at - 1].split(": ")[1].replace(" ", "").ljust(24, "0") for at in covered]
        sums = "".join(ALPHABET[sum(map(ALPHABET.index, place)) % 29] for place in zip(*rows))
        groups = " ".join(sums[at:at + 4] for at in range(0, 24, 4))
        made.append(f"{start}-{covered[-1]}/{step}: {groups}")
    return made

expect in_cents(0) == "0.0000"
expect in_cents(parts_per_cent / 3 * 2) == "0.6666"
expect in_cents(parts_per_cent - 1) == "0.9999"

"""Runs the built program on the database `db`, for the scripts in this folder."""
import os
import subprocess


def command(arguments):
    return [os.environ["PROGRAM"], "db", *arguments]


def run(*arguments, stdin=""):
    """Returns what a command prints, which has to succeed."""
    return subprocess.run(command(arguments), input=stdin.encode(), stdout=subprocess.PIPE, check=True).stdout.decode()


def start(*arguments, **options):
    return subprocess.Popen(command(arguments), **options)
